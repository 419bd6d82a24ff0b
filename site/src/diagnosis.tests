import ./picture { Habit }
import ./swatches { lean, medium, middle_cell, rich, swatch }

fn cause_on(day: F64, habit: Habit) -> Cause {
  Diagnosis.of(day, swatch([habit]).strata, middle_cell, Wear { shrink: 0.01 }).cause
}

test "paint is old enough to waste away at ten years, but can be starved at any age" {
  habits = [Habit { ..lean, oil: 16 }, medium, rich]
  expect habits.map(habit => cause_on(3649.9, habit)) == [:starved, :pulled, :pulled]
  expect habits.map(habit => cause_on(3650.0, habit)) == [:starved, :old_age, :too_rich]
}

test "paint is starved up to 21% oil, and too rich above 50%" {
  causes = [21, 22, 50, 51].map(oil => cause_on(9999.0, Habit { ..medium, oil }))
  expect causes == [:starved, :old_age, :old_age, :too_rich]
}

test "paint slid if over 35% of its shrinking came that way, and it has a layer to slide on" {
  (layered, alone) = (swatch([rich, lean]).strata, swatch([lean]).strata)
  (less, more) =
    (Wear { shrink: 0.1, early_shrink: 0.034 }, Wear { shrink: 0.1, early_shrink: 0.036 })
  expect Diagnosis.of(9.0, layered, middle_cell, less).cause == :pulled
  expect Diagnosis.of(9.0, layered, middle_cell, more).cause == :lean_over_fat
  expect Diagnosis.of(9.0, alone, middle_cell, more).cause == :pulled
}
