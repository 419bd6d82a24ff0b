import ./calendar
import ./swatches { aged, middle_cell, swatch }

test "a layer is wetter if it's thicker, or has had less time" (oil: Richness, thickness: Microns) {
  wetness = Wait.all.map(wait => wetness_when_covered(Habit { oil, thickness, wait }))
  expect wetness[0] == 100 and wetness.reversed() == wetness.sorted() and wetness[5] < 5
  expect wetness_when_covered(Habit { oil, thickness: 180, wait: :week }) >= wetness[2]
}

fn year_of_first_crack(manner: Manner) -> F64 {
  var sample = swatch(manner.habits())
  while sample.film.cracks.is_empty() and sample.step < calendar.last_step { sample.advance() }
  sample.day() / calendar.days_a_year
}

test "the more a painter hurries, the sooner the paint cracks" {
  set_time_limit(2m)
  expect year_of_first_crack(:reckless) < 1.0
  expect year_of_first_crack(:hasty) < 30.0
  expect 50.0 < year_of_first_crack(:careful) < 300.0
}

test "only the oily painter's finish wrinkles" {
  set_time_limit(2m)
  wrinkled =
    Manner.all.filter(manner => aged(swatch(manner.habits()), 1.0).wear[middle_cell].wrinkles > 0.3)
  expect wrinkled == [:oily]
}
