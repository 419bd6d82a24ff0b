// The choice of a second painter, and the table that compares the two.
import extra/data_table
import ../calendar
import ../easel
import ../exhibit { Report }
import ../gallery
import ../habits { Manner }
import ../halves { Half, Line }
import ./figures { Figure }

// Pinning is something to do, so the list goes on to show what was pinned, and she can pin again.
pub view Rivals() {
  live chosen: Text = match gallery.rival {
    some(rival) => "{Manner.of(rival)?.name else "pinned"}"
    none => "nobody"
  }

  fn choose(name: Str) {
    match name {
      "pinned" => {}
      "pin" => gallery.compare_with(easel.habits)
      else => gallery.compare_with(Manner.from_name(name).map(manner => manner.habits()))
    }
  }

  <label class="rivals">
    "Compare with"
    <select value={@chosen} on.change={choose(value)}>
      <option value="nobody">"Nobody"</option>
      for manner in Manner.all { <option value={manner.name}>{manner.label}</option> }
      if @chosen == "pinned" { <option value="pinned">{Half.right.nameless}</option> }
      <option value="pin">"Pin these habits"</option>
    </select>
  </label>
}

fn figure_lines(left: Report, right: Report) -> List<Line> {
  (some(hers), some(other)) =
    (left.findings, right.findings) else panic("a comparison has findings")
  Figure.all.map(figure => Line {
    label: figure.label,
    left: figure.of(hers),
    right: figure.of(other),
  })
}

pub view Comparison(left: Report, right: Report) {
  live differences = halves.differences(left.habits, right.habits)
  live lines = figure_lines(left, right) + @differences
  live columns = [
    data_table.column("label", "At {calendar.describe_step(left.survey.step)}", sortable: false),
    data_table.column("left", Half.left.painter(left.habits), sortable: false, numeric: true),
    data_table.column("right", Half.right.painter(right.habits), sortable: false, numeric: true),
  ]
  live table = data_table.table(@lines, line => line.label, @columns)

  <section class="comparison">
    <h2>"Side by side"</h2>
    <data_table.Table table={@table} label="The two paintings" cards={false}/>
    if @differences.is_empty() { <p class="hint">"The habits are the same."</p> }
  </section>
}
