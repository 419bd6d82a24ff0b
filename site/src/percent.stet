// A share, from 0.0 to 1.0, as a whole percent. Every one that the page shows is rounded here.

// It never panics, since the words for a crack mustn't.
pub fn round(share: F64) -> Int {
  // No share is changed by the limits.
  claim if 0.0 <= share <= 1.0 { result == (share * 100.0).round().to_int() }

  (share * 100.0).round().to_int_clamped(0, 100)
}

pub fn write(share: F64) -> Text { "{round(share)}%" }

expect [0.0, 0.004, 0.005, 0.125, 0.996, 1.0].map(write)
  == ["0%", "0%", "1%", "13%", "100%", "100%"]
