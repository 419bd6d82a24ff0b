fn tally_of(paint: Int, canvas: Int, air: Int) -> Tally {
  Tally { paint, canvas, air, poured: paint + canvas + air }
}

fn amounts(tally: Tally) -> List<Int> { [tally.paint, tally.canvas, tally.air, tally.poured] }

fn lines(figures: Rounded) -> List<Int> {
  [figures.paint, figures.canvas, figures.air, figures.poured]
}

fn written(unit: Unit, paint: Int, canvas: Int, air: Int) -> List<Text> {
  figures = unit.round(tally_of(paint, canvas, air))
  lines(figures).map(figure => figures.write(figure))
}

test "an account is written in each unit" {
  (paint, canvas, air) = (1_024_967_749, 81_100_000, 511_989_335)
  expect written(:percent, paint, canvas, air) == ["63%", "5%", "32%", "100%"]
  expect written(:microliters, paint, canvas, air) == ["1,025.0", "81.1", "512.0", "1,618.1"]
  expect written(:picoliters, paint, canvas, air)
    == ["1,024,967,749", "81,100,000", "511,989,335", "1,618,057,084"]
}

test "with nothing brushed on, every line is nought" {
  (unit, nought) = each((Unit.percent, "0%"), (Unit.microliters, "0.0"), (Unit.picoliters, "0"))
  expect written(unit, 0, 0, 0) == [nought, nought, nought, nought]
}

test "a speck of paint has shares, though it has no microliters" {
  expect written(:percent, 2_100, 0, 150) == ["93%", "0%", "7%", "100%"]
  expect written(:microliters, 2_100, 0, 150) == ["0.0", "0.0", "0.0", "0.0"]
}

expect written(:microliters, 999_950_000, 0, 0) == ["1,000.0", "0.0", "0.0", "1,000.0"]
expect written(:microliters, 999_949_999, 0, 0) == ["999.9", "0.0", "0.0", "999.9"]

test "where the nearest figures wouldn't add up, the paint or the canvas gives way" {
  expect written(:percent, 8_285, 655, 1_060) == ["83%", "6%", "11%", "100%"]
  expect written(:percent, 8_255, 685, 1_060) == ["82%", "7%", "11%", "100%"]

  // The air is nearest to halfway, but has to be what the notebook says.
  expect written(:percent, 8_230, 625, 1_145) == ["83%", "6%", "11%", "100%"]
  expect written(:microliters, 130_000, 140_000, 120_000) == ["0.1", "0.2", "0.1", "0.4"]
}

// The figures are the true amounts times `scale / step`.
fn expect_well_rounded(figures: Rounded, tally: Tally, scale: Int, step: Int) {
  shown = lines(figures)
  expect shown[..3].sum() == shown[3]
  errors = List.filled_by(4, k => (shown[k] * step - amounts(tally)[k] * scale).abs())
  expect errors.all(error => error < step) and errors[2..].all(error => 2 * error <= step)

  // No other way to divide the same oil between the paint and the canvas is nearer.
  for moved in [-1, 1] {
    other = ((figures.paint + moved) * step - tally.paint * scale).abs()
      + ((figures.canvas - moved) * step - tally.canvas * scale).abs()
    expect errors[0] + errors[1] <= other
  }
}

test "any account adds up, and is as near as it can be" (paint: u32, canvas: u32, air: u32) {
  tally = tally_of(paint, canvas, air)
  expect_well_rounded(Unit.microliters.round(tally), tally, 1, 100_000)
  expect_well_rounded(Unit.percent.round(tally), tally, 100, max(tally.poured, 1))
  expect lines(Unit.picoliters.round(tally)) == amounts(tally)
}

// In floats, 29 of 200 is just under 14.5%.
test "so does one full of halves, and its air is rounded as Oil lost always was" {
  for air in 0..=200 {
    for canvas in 0..=200 - air {
      tally = tally_of(50_000 * (200 - air - canvas), 50_000 * canvas, 50_000 * air)
      expect_well_rounded(Unit.microliters.round(tally), tally, 1, 100_000)
      figures = Unit.percent.round(tally)
      expect_well_rounded(figures, tally, 100, tally.poured)
      expect figures.write(figures.air) == "{(F64(air) / 200.0 * 100.0).to_fixed(0)}%"
    }
  }
}
