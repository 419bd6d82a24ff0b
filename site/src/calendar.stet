// Three centuries pass in a fixed number of steps. The first are hours long and the last are
// months, since paint changes as much in its first year as in all the rest.

pub const last_step = 1200
pub type Step = Int where 0 <= it <= last_step

pub const days_a_year = 365.0
const last_day = 300.0 * days_a_year

// The days since the painting was finished.
pub fn day_of(step: Step) -> F64 {
  progress = F64(step) / F64(last_step)
  last_day * (0.001 * progress + 0.999 * progress.pow(3.5))
}

pub fn describe(days: F64) -> Text {
  whole_days = (days + 0.001).to_int_clamped(0, 1_000_000)
  if whole_days <= 60 { return whole_days.with_noun("day", "days") }
  if whole_days < 730 { return "{whole_days * 12 / 365} months" }
  "{whole_days / 365} years"
}

expect [1.9, 60.0, 61.0, 729.0, 730.0].map(describe)
  == ["1 day", "60 days", "2 months", "23 months", "2 years"]

expect describe(day_of(0)) == "0 days" and describe(day_of(last_step)) == "300 years"

test "each step is a later day than the one before" {
  for step in 0..last_step { expect day_of(step) < day_of(step + 1) }
}
