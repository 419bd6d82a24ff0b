import shading { vec2 }
import ./calendar
import ./oil { Pool }
import ./painting { Painting }
import ./picture { Habit, Wait }
import ./support
import ./swatches { Patches, aged, lean, medium, patchy, rich, swatch }
import ./wear { Core }

test "a layer with nothing in it takes no time to dry" {
  wash = swatches.wash
  skipped = Layer { habit: Habit { ..lean, wait: :two_years } }
  layers = [Layer { habit: rich, dabs: [wash] }, skipped, Layer { habit: lean, dabs: [wash] }]
  painting = Painting.new(swatches.swatch_cells, layers)
  expect painting.strata.oil.tally() == swatch([rich, lean]).strata.oil.tally()
}

test "oil wicks into bare canvas while a layer waits to be covered" {
  spot = Dab { ..swatches.wash, radius: 3 }
  layers = [medium, lean].map(habit => Layer { habit, dabs: [spot] })
  beside = swatches.swatch_cells.cell_at(support.to_lattice(vec2(12.5, 8)))
  strata = Painting.new(swatches.swatch_cells, layers).strata
  expect Core.of(strata, beside).top == 0 and strata.pool(0, beside).hard > 0
}

const tiny = Lattice { columns: 4, rows: 4 }
const tiny_cell = 6

test "paint is dried for just as long as was asked, however old it is already" (
  quarter_days: [u16; 2],
) {
  var strata = Painting.new(tiny, [Layer { habit: rich, dabs: [swatches.wash] }]).strata
  for quarters in quarter_days {
    (before, days) = (strata.days_old[tiny_cell], F64(quarters) / 4.0)
    dry(edit strata, Spell { days })
    expect strata.days_old[tiny_cell] == before + days
  }
}

// What each choice at the easel promises.
const days_promised = [
  ("Not at all", 0.0), ("A day", 1.0), ("A week", 7.0), ("A month", 30.0), ("Half a year", 182.0),
  ("Two years", 730.0),
]

fn days_chosen(habit: Habit) -> F64 {
  (days_promised.first_where(((label, _)) => label == habit.wait.label) else never).1
}

// It tries every choice of three waits, with each layer painted or left out.
test "each layer dries for just the time that was chosen, before the next covers it" {
  layers = [rich, medium, lean].map(habit => Layer {
    habit: Habit { ..habit, wait: Wait.all[each(0..Wait.all.size)] },
    dabs: if each(true, false) { [swatches.wash] } else { [] },
  })

  var by_hand = Strata.new(tiny), days = 0.0
  for k, layer in layers {
    if layer.dabs.is_empty() { continue }
    for cell in 0..tiny.size() {
      if tiny.is_inside(cell) {
        layer.habit.lay(edit by_hand, Tier.all[k], cell, swatches.wash)
      }
    }

    if layers[k + 1..].all(later => later.dabs.is_empty()) { break }
    dry(edit by_hand, Spell { days: days_chosen(layer.habit) })
    days += days_chosen(layer.habit)
  }

  strata = Painting.new(tiny, layers).strata
  expect strata.days_old[tiny_cell] == days
  expect strata.oil.pools == by_hand.oil.pools
}

test "at 0 days each place has a fresh top layer, and has had the waits of those under it" (
  layers: [Patches; 3],
) {
  strata = patchy(layers).strata
  for cell in 0..strata.lattice.size() {
    top = Core.of(strata, cell).top
    if top == 0 { continue }
    habit = layers[top - 1].habit
    expect strata.pool(top, cell) == Pool { wet: habit.thickness * habit.oil * 10 }

    covered = [1, 2].filter(level => level < top and strata.coat(level, cell).pigment > 0)
    expect strata.days_old[cell] == covered.sum(level => days_chosen(layers[level - 1].habit))
  }
}

// There's room for a spot at each end, too far apart for oil to wick between them.
const strip = Lattice { columns: 60, rows: 10 }

// A spot at each of the places that a layer has.
fn spotted(layers: [(Habit, List<F32>)]) -> Painting {
  Painting.new(strip, layers.map(((habit, places)) => Layer {
    habit,
    dabs: places.map(x => Dab { ..swatches.wash, from: vec2(x, 0), to: vec2(x, 0), radius: 2.5 }),
  }))
}

// The oil in each level of the strip's left third, whether it's painted or not.
fn oil_at_left(painting: Painting) -> List<Pool> {
  cells = List.filled_by(strip.size(), cell => cell).filter(cell => strip.center(cell).x < 20)
  cells.flat_map(cell => [0, 1, 2, 3].map(level => painting.strata.pool(level, cell)))
}

test "neither faraway paint nor a wait that it doesn't use makes any difference to a spot" (
  habits: [Habit; 3],
  is_far: [Bool; 3],
  unused: Wait,
) {
  set_time_limit(4m)
  is_here = [each(true, false), each(true, false), each(true, false)]
  var alone = List<(Habit, List<F32>)>(), beside = List<(Habit, List<F32>)>()
  for k, habit in habits {
    here: List<F32> = if is_here[k] { [2] } else { [] }
    is_covered = is_here[k] and is_here[k + 1..].has(true)
    alone.push((if is_covered { habit } else { Habit { ..habit, wait: unused } }, here))
    beside.push((habit, if is_far[k] { here + [50] } else { here }))
  }

  // By then the oil has seeped and been aired twice.
  years = calendar.day_of(6) / calendar.days_a_year
  for age in [0.0, years] {
    expect oil_at_left(aged(spotted(beside), age)) == oil_at_left(aged(spotted(alone), age))
  }
}
