// A table of the paintings that have reached three hundred years.
import fields
import icons { Icon }
import extra/data_table
import widgets/dialog
import ../gallery
import ../habits { Manner }
import ../notes { Entry }
import ./figures { Figure }

// It's flat, so that the table can sort by each field.
data Row {
  number: Int,
  picture: Text,
  painter: Text,
  first_crack: F64?,
  meters: F64,
  width: Int?,
  cause: Text,
  wrinkled: F64,
  oil_lost: F64,
}

Row is fields.Fields

fn Row.of(number: Int, entry: Entry) -> Row {
  found = entry.findings
  Row {
    number,
    picture: entry.work.picture.subject.label,
    painter: Manner.of(entry.work.habits)?.label else "You",
    first_crack: found.first_crack_day,
    meters: found.crack_meters,
    width: found.width,
    cause: Figure.cause.of(found),
    wrinkled: found.wrinkled,
    oil_lost: found.oil_lost,
  }
}

pub view Notebook() {
  var is_open = false

  <button on.click={@is_open = true} aria-label="Notebook">
    <Icon name={icons.notebook_pen}/>
    "Notebook"
    if not gallery.notes.entries.is_empty() {
      <span class="badge primary">"{gallery.notes.entries.size}"</span>
    }
  </button>
  if @is_open {
    <dialog.Dialog class="notebook" aria-label="Your notes" on.close={@is_open = false}>
      <h2>"After three centuries"</h2>
      <Entries/>
      <button on.click={@is_open = false}>"Close"</button>
    </dialog.Dialog>
  }
}

view Entries() {
  live rows =
    List.filled_by(gallery.notes.entries.size, k => Row.of(k + 1, gallery.notes.entries[k]))
  live columns = [data_table.column("picture", "Picture"), data_table.column("painter", "Painter")]
    + Figure.all.map(
      figure => data_table.column(figure.name, figure.label, numeric: figure.is_number)
    )
  live table = data_table.table(@rows, row => "{row.number}", @columns)

  <data_table.Table
    table={@table}
    label="Paintings"
    empty="Each painting is noted here when it's 300 years old."
  >
    view cell(row, field) {
      entry = gallery.notes.entries[row.number - 1]
      if Figure.from_name(field) is some(figure) {
        {figure.of(entry.findings)}
      } else {
        "{@table.cell_text(row, field)}"
        if field == "painter" and Manner.of(entry.work.habits) is none {
          <small class="own-habits">{habits.describe(entry.work.habits)}</small>
        }
      }
    }
  </data_table.Table>
  if @table.page_count > 1 { <data_table.Footer table={@table}/> }
}
