// Three centuries pass in a fixed number of steps. The first are hours long and the last are
// months, since paint changes as much in its first year as in all the rest.

pub const last_step = 1200
pub type Step = Int where 0 <= it <= last_step

pub const days_a_year = 365.0
const last_day = 300.0 * days_a_year

// The days since the painting was finished.
pub fn day_of(step: Step) -> F64 {
  progress = F64(step) / F64(last_step)
  last_day * (0.001 * progress + 0.999 * progress.pow(3.5))
}

pub type Year = Int where 0 <= it <= 300

// A year as she types it.
pub fn read_year(text: Str) -> Year? { Year.of(try text.trim().parse_digits(10)) }

expect ["0", " 30 ", "007", "300"].map(read_year) == [0, 30, 7, 300]

expect ["301", "-1", "2.5", "soon", "", "1e2", "3 0", "9".repeat(30)].all(
  text => read_year(text) is none
)

// The first step that's at least this old.
pub fn step_at(year: Year) -> Step {
  var step: Step = 0
  while day_of(step) < F64(year) * days_a_year { step += 1 }
  step
}

expect [0, 30, 300].map(step_at) == [0, 621, last_step]

test "every year has a step that's called by it, and the step before isn't" {
  for year in 2..=300 {
    expect describe(day_of(step_at(year))) == "{year} years"
    expect describe(day_of(step_at(year) - 1)) != "{year} years"
  }
}

pub fn describe(days: F64) -> Text {
  whole_days = (days + 0.001).to_int_clamped(0, 1_000_000)
  if whole_days <= 60 { return whole_days.with_noun("day", "days") }
  if whole_days < 730 { return "{whole_days * 12 / 365} months" }
  "{whole_days / 365} years"
}

pub fn describe_step(step: Step) -> Text { describe(day_of(step)) }

expect [1.9, 60.0, 61.0, 729.0, 730.0].map(describe)
  == ["1 day", "60 days", "2 months", "23 months", "2 years"]

expect describe(day_of(0)) == "0 days" and describe(day_of(last_step)) == "300 years"

test "each step is a later day than the one before" {
  for step in 0..last_step { expect day_of(step) < day_of(step + 1) }
}
