import shading { direction, vec2 }
import ./diagnosis { Cause }
import ./oil { Pool }
import ./picture { Dab, Habit, Wait }
import ./support
import ./swatches { Patches, aged, lean, medium, middle_cell, patchy, rich, swatch }

fn cracks_after(habits: [Habit], years: F64) -> Int { aged(swatch(habits), years).film.cracks.size }

fn wear_after(habits: [Habit], years: F64) -> Wear { aged(swatch(habits), years).wear[middle_cell] }

test "lean paint over wet, rich paint cracks within a year" {
  expect cracks_after([rich, lean], 1.0) > 100
}

test "it doesn't if the rich paint had time to dry, or if the lean paint is underneath" {
  expect cracks_after([Habit { ..rich, wait: :two_years }, lean], 1.0) == 0
  expect cracks_after([lean, rich], 1.0) == 0
}

test "sound paint lasts for decades, but not for three centuries" {
  set_time_limit(2m)
  young = aged(swatch([lean, medium]), 15.0)
  expect young.film.cracks.is_empty()

  ancient = aged(young, 300.0)
  expect ancient.film.cracks.size > 200
  expect ancient.film.cracks.all(crack => crack.strain > crack.strength)
  expect ancient.strata.oil.poured == swatch([lean, medium]).strata.oil.poured
}

test "thick, rich paint wrinkles and yellows more than thin, lean paint" {
  (fat, thin) = (wear_after([rich], 10.0), wear_after([lean], 10.0))
  expect fat.wrinkles > 0.5 and thin.wrinkles == 0.0
  expect fat.yellowing > 1.5 * thin.yellowing > 0.0
}

test "a bare canvas has nothing to crack, and time stops at the last step" {
  var bare = aged(swatch([]), 300.0)
  bare.advance()
  expect bare.film.cracks.is_empty() and bare.step == calendar.last_step
}

test "a layer with nothing in it takes no time to dry" {
  wash = swatches.wash
  skipped = Layer { habit: Habit { ..lean, wait: :two_years } }
  layers = [Layer { habit: rich, dabs: [wash] }, skipped, Layer { habit: lean, dabs: [wash] }]
  painting = Painting.new(swatches.swatch_cells, layers)
  expect painting.strata.oil.tally() == swatch([rich, lean]).strata.oil.tally()
}

test "a dab on the wall doesn't give the layer below two more years to dry" {
  (wash, stray) =
    (swatches.wash, Dab { ..swatches.wash, from: vec2(-13, 8), to: vec2(-13, 8), radius: 4 })
  body = Layer { habit: Habit { ..lean, wait: :two_years }, dabs: [stray] }
  layers = [Layer { habit: rich, dabs: [wash] }, body, Layer { habit: lean, dabs: [wash] }]
  expect aged(Painting.new(swatches.swatch_cells, layers), 1.0).film.cracks.size
    == cracks_after([rich, lean], 1.0)
}

test "only the dabs that reach the canvas make any difference to it" (
  layers: [(Habit, Bool, u8); 3],
) {
  var with_strays = List<Layer>(), without = List<Layer>()
  for (habit, is_painted, heading) in layers {
    far = vec2(8, 8) + direction(F32(heading)) * 60
    dabs: List<Dab> = if is_painted { [swatches.wash] } else { [] }
    with_strays.push(Layer { habit, dabs: dabs + [Dab { ..swatches.wash, from: far, to: far }] })
    without.push(Layer { habit, dabs })
  }

  lattice = Lattice { columns: 8, rows: 8 }
  expect Painting.new(lattice, with_strays).strata.oil.pools
    == Painting.new(lattice, without).strata.oil.pools
}

test "oil from a rich stroke stains the bare canvas round it" {
  spot = Dab { ..swatches.wash, radius: 3 }
  sample = aged(Painting.new(swatches.swatch_cells, [Layer { habit: rich, dabs: [spot] }]), 1.0)
  [beside, far] = [vec2(12.5, 8), vec2(-1, -1)].map(place => {
    sample.wear[swatches.swatch_cells.cell_at(support.to_lattice(place))].yellowing
  }) else never

  expect beside > 0.1 and far < 0.02
}

test "oil wicks into bare canvas while a layer waits to be covered" {
  spot = Dab { ..swatches.wash, radius: 3 }
  layers = [medium, lean].map(habit => Layer { habit, dabs: [spot] })
  beside = swatches.swatch_cells.cell_at(support.to_lattice(vec2(12.5, 8)))
  strata = Painting.new(swatches.swatch_cells, layers).strata
  expect Core.of(strata, beside).top == 0 and strata.pool(0, beside).hard > 0
}

test "whatever the habits, the oil adds up and only overstrained paint cracks" (
  habits: [Habit; 3],
) {
  set_time_limit(4m)
  layers = habits.map(habit => Layer { habit, dabs: [swatches.wash] })
  sample = aged(Painting.new(Lattice { columns: 8, rows: 8 }, layers), 300.0)
  tally = sample.strata.oil.tally()

  // Each cell was given its layers' oil, and there are 39 inside the edge.
  brushed_on = 39 * habits.sum(habit => habit.thickness * habit.oil * 10)
  expect tally.paint + tally.canvas + tally.air == brushed_on
  expect sample.diagnoses.size == sample.film.cracks.size
  for crack in sample.film.cracks {
    expect crack.strain > crack.strength
      and sample.film.strain(crack.seam.cell, crack.seam.axis) == 0
  }
}

test "each layer has paint just where its blots fell, and all their oil is poured" (
  layers: [Patches; 3],
) {
  strata = patchy(layers).strata
  places = List.filled_by(105, cell => support.from_lattice(strata.lattice.center(cell)))
  var brushed_on = 0
  for k, layer in layers {
    for cell, place in places {
      is_touched =
        layer.blots.any(blot => (place - places[blot.middle]).length() <= F32(blot.radius) + 0.1)
      is_painted = is_touched and strata.lattice.is_inside(cell) and not layer.is_skipped
      microns = if is_painted { layer.habit.thickness } else { 0 }
      expect strata.coat(k + 1, cell).pigment == microns * (100 - layer.habit.oil) * 10
      brushed_on += microns * layer.habit.oil * 10
    }
  }

  expect strata.oil.poured == brushed_on
}

// ## Drying between layers

const tiny = Lattice { columns: 4, rows: 4 }
const tiny_cell = 6

test "paint is dried for just as long as was asked, however old it is already" (
  quarter_days: [u16; 2],
) {
  var strata = Painting.new(tiny, [Layer { habit: rich, dabs: [swatches.wash] }]).strata
  for quarters in quarter_days {
    (before, days) = (strata.days_old[tiny_cell], F64(quarters) / 4.0)
    dry(edit strata, days)
    expect strata.days_old[tiny_cell] == before + days
  }
}

// What each choice at the easel promises.
const days_promised = [
  ("Not at all", 0.0), ("A day", 1.0), ("A week", 7.0), ("A month", 30.0), ("Half a year", 182.0),
  ("Two years", 730.0),
]

fn days_chosen(habit: Habit) -> F64 {
  (days_promised.first_where(((label, _)) => label == habit.wait.label) else never).1
}

// It tries every choice of three waits, with each layer painted or left out.
test "each layer dries for just the time that was chosen, before the next covers it" {
  layers = [rich, medium, lean].map(habit => Layer {
    habit: Habit { ..habit, wait: Wait.all[each(0..Wait.all.size)] },
    dabs: if each(true, false) { [swatches.wash] } else { [] },
  })

  var by_hand = Strata.new(tiny), days = 0.0
  for k, layer in layers {
    if layer.dabs.is_empty() { continue }
    for cell in 0..tiny.size() {
      if tiny.is_inside(cell) { layer.habit.lay(edit by_hand, k + 1, cell, swatches.wash) }
    }

    if layers[k + 1..].all(later => later.dabs.is_empty()) { break }
    dry(edit by_hand, days_chosen(layer.habit))
    days += days_chosen(layer.habit)
  }

  strata = Painting.new(tiny, layers).strata
  expect strata.days_old[tiny_cell] == days
  expect strata.oil.pools == by_hand.oil.pools
}

test "at 0 days each place has a fresh top layer, and has had the waits of those under it" (
  layers: [Patches; 3],
) {
  strata = patchy(layers).strata
  for cell in 0..strata.lattice.size() {
    top = Core.of(strata, cell).top
    if top == 0 { continue }
    habit = layers[top - 1].habit
    expect strata.pool(top, cell) == Pool { wet: habit.thickness * habit.oil * 10 }

    covered = [1, 2].filter(level => level < top and strata.coat(level, cell).pigment > 0)
    expect strata.days_old[cell] == covered.sum(level => days_chosen(layers[level - 1].habit))
  }
}

// There's room for a spot at each end, too far apart for oil to wick between them.
const strip = Lattice { columns: 60, rows: 10 }

// A spot at each of the places that a layer has.
fn spotted(layers: [(Habit, List<F32>)]) -> Painting {
  Painting.new(strip, layers.map(((habit, places)) => Layer {
    habit,
    dabs: places.map(x => Dab { ..swatches.wash, from: vec2(x, 0), to: vec2(x, 0), radius: 2.5 }),
  }))
}

// The oil in each level of the strip's left third, whether it's painted or not.
fn oil_at_left(painting: Painting) -> List<Pool> {
  cells = List.filled_by(strip.size(), cell => cell).filter(cell => strip.center(cell).x < 20)
  cells.flat_map(cell => [0, 1, 2, 3].map(level => painting.strata.pool(level, cell)))
}

test "neither faraway paint nor a wait that it doesn't use makes any difference to a spot" (
  habits: [Habit; 3],
  is_far: [Bool; 3],
  unused: Wait,
) {
  set_time_limit(4m)
  is_here = [each(true, false), each(true, false), each(true, false)]
  var alone = List<(Habit, List<F32>)>(), beside = List<(Habit, List<F32>)>()
  for k, habit in habits {
    here: List<F32> = if is_here[k] { [2] } else { [] }
    is_covered = is_here[k] and is_here[k + 1..].has(true)
    alone.push((if is_covered { habit } else { Habit { ..habit, wait: unused } }, here))
    beside.push((habit, if is_far[k] { here + [50] } else { here }))
  }

  // By then the oil has seeped and been aired twice.
  years = calendar.day_of(6) / calendar.days_a_year
  for age in [0.0, years] {
    expect oil_at_left(aged(spotted(beside), age)) == oil_at_left(aged(spotted(alone), age))
  }
}

// ## What the film is given

test "at every step of the hasty estuary, the film has just what each cell's own paint gives" {
  set_time_limit(10m)
  var painting = swatches.painted(:estuary, :hasty)
  var own_wear = copy painting.wear, own_paint = copy painting.film.paint
  while painting.step < calendar.last_step {
    years = painting.day() / calendar.days_a_year
    painting.advance()
    if painting.step % 3 == 0 {
      for cell in 0..own_wear.size {
        core = Core.of(painting.strata, cell)
        if core.top == 0 { continue }
        own_wear[cell].follow(core, years)
        own_paint[cell] = own_wear[cell].paint(core, years, wear.soundness(cell))
      }
    }

    expect painting.film.paint == own_paint
  }

  counts = [Cause.lean_over_fat, :covered_too_soon, :softened].map(cause => {
    painting.diagnoses.count(crack => crack.cause == cause)
  })

  expect painting.film.cracks.size == 30_415 and counts == [4_092, 0, 1]
}
