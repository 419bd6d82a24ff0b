import ./swatches { aged, lean, medium, rich, swatch }

test "the findings tell a careful painter from a hasty one and an oily one" {
  set_time_limit(4m)
  [careful, hasty, oily] = [swatch([lean, medium]), swatch([rich, lean]), swatch([rich])].map(
    sample => Findings.of(aged(sample, 300.0))
  ) else never
  expect (hasty.first_crack_day else never) < 365.0 < (careful.first_crack_day else never)
  expect careful.commonest_cause == :old_age and hasty.commonest_cause == :lean_over_fat
  expect careful.wrinkled == 0.0 and 0.9 < oily.wrinkled <= 1.0

  // A swatch has about 1,300 joints, which come to three quarters of a meter.
  expect 0.1 < careful.crack_meters < hasty.crack_meters < 0.75
  expect 0.25 < careful.oil_lost < 0.4
}

expect Findings.of(swatch([])) == Findings {
  first_crack_day: none,
  commonest_cause: none,
  crack_meters: 0.0,
  wrinkled: 0.0,
  oil_lost: 0.0,
}
