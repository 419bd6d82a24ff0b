import ./picture { Habit }
import ./swatches { lean, medium, middle_cell, rich, swatch }

fn cause_on(day: F64, habit: Habit) -> Cause {
  Diagnosis.of(day, swatch([habit]).strata, middle_cell, Wear { shrink: 0.01 }).cause
}

test "paint is old enough to waste away at ten years, but can be starved at any age" {
  habits = [Habit { ..lean, oil: 16 }, medium, rich]
  expect habits.map(habit => cause_on(3649.9, habit)) == [:starved, :pulled, :pulled]
  expect habits.map(habit => cause_on(3650.0, habit)) == [:starved, :old_age, :too_rich]
}

test "paint is starved up to 21% oil, and too rich above 50%" {
  causes = [21, 22, 50, 51].map(oil => cause_on(9999.0, Habit { ..medium, oil }))
  expect causes == [:starved, :old_age, :old_age, :too_rich]
}

test "paint slid if over 35% of its shrinking came that way, and it has a layer to slide on" {
  (layered, alone) = (swatch([rich, lean]).strata, swatch([lean]).strata)
  (less, more) =
    (Wear { shrink: 0.1, early_shrink: 0.034 }, Wear { shrink: 0.1, early_shrink: 0.036 })
  expect Diagnosis.of(9.0, layered, middle_cell, less).cause == :pulled
  expect Diagnosis.of(9.0, layered, middle_cell, more).cause == :lean_over_fat
  expect Diagnosis.of(9.0, alone, middle_cell, more).cause == :pulled
}

test "a layer under 10% wet before rounding was softened, whichever layer had more oil" {
  (top_oil, wet_cause) = each((28, Cause.lean_over_fat), (70, Cause.covered_too_soon))
  (thickness, cause) = each((58, Cause.softened), (60, wet_cause))
  painted = swatch([Habit { oil: 60, thickness }, Habit { ..lean, oil: top_oil }]).strata
  slid = Diagnosis.of(9.0, painted, middle_cell, Wear { shrink: 0.1, early_shrink: 0.036 })
  expect slid.cause == cause and slid.explanation().contains("underpainting")
  expect slid.soft?.wetness() == "10% wet"

  // Paint that didn't slide has no such cause.
  held = Diagnosis.of(9.0, painted, middle_cell, Wear { shrink: 0.1, early_shrink: 0.034 })
  expect held.cause == :pulled
}
