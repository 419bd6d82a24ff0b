import ./calendar
import ./lattice { Axis }
import ./swatches { Patches, aged, lean, medium, patchy, rich, swatch }

test "the findings tell a careful painter from a hasty one and an oily one" {
  set_time_limit(4m)
  [careful, hasty, oily] = [swatch([lean, medium]), swatch([rich, lean]), swatch([rich])].map(
    sample => Findings.of(aged(sample, 300.0))
  ) else never
  expect (hasty.first_crack_day else never) < 365.0 < (careful.first_crack_day else never)
  expect careful.commonest_cause == :old_age and hasty.commonest_cause == :lean_over_fat
  expect careful.wrinkled == 0.0 and 0.9 < oily.wrinkled <= 1.0

  // A swatch has about 1,300 joints, which come to three quarters of a meter.
  expect 0.1 < careful.crack_meters < hasty.crack_meters < 0.75
  expect 0.25 < careful.oil_lost < 0.4
}

expect Findings.of(swatch([])) == Findings {
  first_crack_day: none,
  commonest_cause: none,
  crack_meters: 0.0,
  width: none,
  wrinkled: 0.0,
  oil_lost: 0.0,
}

test "the findings are what a student would note if she watched every step" (layers: [Patches; 3]) {
  set_time_limit(4m)
  var painting = patchy(layers), first_crack_day: F64? = none
  while painting.step < calendar.last_step {
    painting.advance()
    if first_crack_day is none and not painting.film.cracks.is_empty() {
      first_crack_day = painting.day()
    }
  }

  var painted = 0, wrinkled = 0
  for cell, wear in painting.wear {
    if [1, 2, 3].all(level => painting.strata.coat(level, cell).pigment == 0) { continue }
    painted += 1
    if wear.wrinkles > 0.2 { wrinkled += 1 }
  }

  (found, tally) = (Findings.of(painting), painting.strata.oil.tally())
  expect found.first_crack_day == first_crack_day
  expect (found.wrinkled * F64(painted) - F64(wrinkled)).abs() < 0.001
  expect (found.oil_lost * F64(tally.poured) - F64(tally.air)).abs() < 0.001

  // A side of a six-sided cell is its width over the square root of 3.
  expect (found.crack_meters * 1000.0 * 3.0.sqrt() - F64(painting.film.cracks.size)).abs() < 0.5
}

test "the width is the mean over every open side, and one with no gap counts" {
  set_time_limit(4m)
  painting = aged(swatches.painted(:estuary, :hasty), 0.1)
  var microns = List<F64>()
  for cell in 0..painting.wear.size {
    for axis in Axis.all {
      if painting.film.joint(cell, axis) != :open { continue }
      microns.push(F64(painting.film.gap(cell, axis)) / 1000.0)
    }
  }

  expect microns.count(gap => gap == 0.0) > 5
  expect Findings.of(painting).width == (microns.sum() / F64(microns.size)).round().to_int()
}
