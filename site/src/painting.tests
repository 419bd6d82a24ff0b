import shading { direction, vec2 }
import ./diagnosis { Cause }
import ./picture { Dab, Habit }
import ./support
import ./swatches { Patches, aged, lean, medium, middle_cell, patchy, rich, swatch }

fn cracks_after(habits: [Habit], years: F64) -> Int { aged(swatch(habits), years).film.cracks.size }

fn wear_after(habits: [Habit], years: F64) -> Wear { aged(swatch(habits), years).wear[middle_cell] }

test "lean paint over wet, rich paint cracks within a year" {
  expect cracks_after([rich, lean], 1.0) > 100
}

test "it doesn't if the rich paint had time to dry, or if the lean paint is underneath" {
  expect cracks_after([Habit { ..rich, wait: :two_years }, lean], 1.0) == 0
  expect cracks_after([lean, rich], 1.0) == 0
}

test "sound paint lasts for decades, but not for three centuries" {
  set_time_limit(2m)
  young = aged(swatch([lean, medium]), 15.0)
  expect young.film.cracks.is_empty()

  ancient = aged(young, 300.0)
  expect ancient.film.cracks.size > 200
  expect ancient.film.cracks.all(crack => crack.strain > crack.strength)
  expect ancient.strata.oil.poured == swatch([lean, medium]).strata.oil.poured
}

test "thick, rich paint wrinkles and yellows more than thin, lean paint" {
  (fat, thin) = (wear_after([rich], 10.0), wear_after([lean], 10.0))
  expect fat.wrinkles > 0.5 and thin.wrinkles == 0.0
  expect fat.yellowing > 1.5 * thin.yellowing > 0.0
}

test "a bare canvas has nothing to crack, and time stops at the last step" {
  var bare = aged(swatch([]), 300.0)
  bare.advance()
  expect bare.film.cracks.is_empty() and bare.step == calendar.last_step
}

test "a dab on the wall doesn't give the layer below two more years to dry" {
  (wash, stray) =
    (swatches.wash, Dab { ..swatches.wash, from: vec2(-13, 8), to: vec2(-13, 8), radius: 4 })
  body = Layer { habit: Habit { ..lean, wait: :two_years }, dabs: [stray] }
  layers = [Layer { habit: rich, dabs: [wash] }, body, Layer { habit: lean, dabs: [wash] }]
  expect aged(Painting.new(swatches.swatch_cells, layers), 1.0).film.cracks.size
    == cracks_after([rich, lean], 1.0)
}

test "only the dabs that reach the canvas make any difference to it" (
  layers: [(Habit, Bool, u8); 3],
) {
  var with_strays = List<Layer>(), without = List<Layer>()
  for (habit, is_painted, heading) in layers {
    far = vec2(8, 8) + direction(F32(heading)) * 60
    dabs: List<Dab> = if is_painted { [swatches.wash] } else { [] }
    with_strays.push(Layer { habit, dabs: dabs + [Dab { ..swatches.wash, from: far, to: far }] })
    without.push(Layer { habit, dabs })
  }

  lattice = Lattice { columns: 8, rows: 8 }
  expect Painting.new(lattice, with_strays).strata.oil.pools
    == Painting.new(lattice, without).strata.oil.pools
}

test "oil from a rich stroke stains the bare canvas round it" {
  spot = Dab { ..swatches.wash, radius: 3 }
  sample = aged(Painting.new(swatches.swatch_cells, [Layer { habit: rich, dabs: [spot] }]), 1.0)
  [beside, far] = [vec2(12.5, 8), vec2(-1, -1)].map(place => {
    sample.wear[swatches.swatch_cells.cell_at(support.to_lattice(place))].yellowing
  }) else never

  expect beside > 0.1 and far < 0.02
}

test "whatever the habits, the oil adds up and only overstrained paint cracks" (
  habits: [Habit; 3],
) {
  set_time_limit(4m)
  layers = habits.map(habit => Layer { habit, dabs: [swatches.wash] })
  sample = aged(Painting.new(Lattice { columns: 8, rows: 8 }, layers), 300.0)
  tally = sample.strata.oil.tally()

  // Each cell was given its layers' oil, and there are 39 inside the edge.
  brushed_on = 39 * habits.sum(habit => habit.thickness * habit.oil * 10)
  expect tally.paint + tally.canvas + tally.air == brushed_on
  expect sample.diagnoses.size == sample.film.cracks.size
  for crack in sample.film.cracks {
    expect crack.strain > crack.strength
      and sample.film.strain(crack.seam.cell, crack.seam.axis) == 0
  }
}

test "each layer has paint just where its blots fell, and all their oil is poured" (
  layers: [Patches; 3],
) {
  strata = patchy(layers).strata
  places = List.filled_by(105, cell => support.from_lattice(strata.lattice.center(cell)))
  var brushed_on = 0
  for k, layer in layers {
    for cell, place in places {
      is_touched =
        layer.blots.any(blot => (place - places[blot.middle]).length() <= F32(blot.radius) + 0.1)
      is_painted = is_touched and strata.lattice.is_inside(cell) and not layer.is_skipped
      microns = if is_painted { layer.habit.thickness } else { 0 }
      expect strata.coat(k + 1, cell).pigment == microns * (100 - layer.habit.oil) * 10
      brushed_on += microns * layer.habit.oil * 10
    }
  }

  expect strata.oil.poured == brushed_on
}

// ## What the film is given

test "at every step of the hasty estuary, the film has just what each cell's own paint gives" {
  set_time_limit(10m)
  var painting = swatches.painted(:estuary, :hasty)
  var own_wear = copy painting.wear, own_paint = copy painting.film.paint
  while painting.step < calendar.last_step {
    years = painting.day() / calendar.days_a_year
    painting.advance()
    if painting.step % 3 == 0 {
      for cell in 0..own_wear.size {
        core = Core.of(painting.strata, cell)
        if core.top == 0 { continue }
        own_wear[cell].follow(core, years)
        own_paint[cell] = own_wear[cell].paint(core, years, wear.soundness(cell))
      }
    }

    expect painting.film.paint == own_paint
  }

  counts = [Cause.lean_over_fat, :covered_too_soon, :softened].map(cause => {
    painting.diagnoses.count(crack => crack.cause == cause)
  })

  expect painting.film.cracks.size == 30_415 and counts == [4_092, 0, 1]
}
