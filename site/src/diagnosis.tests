import ./picture { Habit }
import ./swatches { lean, medium, middle_cell, rich, swatch }

fn cause_on(day: F64, habit: Habit) -> Cause {
  Diagnosis.of(day, swatch([habit]).strata, middle_cell, Wear { shrink: 0.01 }).cause
}

test "paint is old enough to waste away at ten years, but can be starved at any age" {
  habits = [Habit { ..lean, oil: 16 }, medium, rich]
  expect habits.map(habit => cause_on(3649.9, habit)) == [:starved, :pulled, :pulled]
  expect habits.map(habit => cause_on(3650.0, habit)) == [:starved, :old_age, :too_rich]
}
