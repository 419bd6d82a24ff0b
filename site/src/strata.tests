const small = Lattice { columns: 7, rows: 7 }
const middle = 26

fn lay_at(edit strata: Strata, level: Level, cell: Size, oil_microns: Size) {
  strata.lay(level, cell, Coat { pigment: 30 * micron }, oil_microns * micron)
}

// One cell that has a coat for each of these amounts of oil, from the bottom up.
fn stack(oil_microns: [Size]) -> Strata {
  var strata = Strata.new(small)
  for layer, amount in oil_microns { lay_at(edit strata, layer + 1, middle, amount) }
  strata
}

fn after(take strata: Strata, days: Size) -> Strata {
  for _ in 0..days { strata.wait(1.0) }
  strata
}

test "air hardens the top first" {
  strata = after(stack([20, 20, 20]), 10)
  [bottom, between, top] = [1, 2, 3].map(level => hardness(strata.pool(level, middle))) else never
  expect top > 0.5 and top > between * 2.0 and between > bottom
}

test "a lean coat draws oil from a rich one, whether that's above or below it" {
  expect after(stack([40, 5]), 5).pool(2, middle).total() > 6 * micron
  expect after(stack([5, 40]), 5).pool(1, middle).total() > 6 * micron
}

test "oil seeps sideways from rich paint into lean" {
  var strata = stack([60])
  lay_at(edit strata, 1, middle + 1, 0)
  strata.wait(1.0)
  expect strata.pool(1, middle + 1).total() > 0 and strata.pool(1, middle - 1).total() == 0
}

test "the canvas drinks oil, and wicks it beyond the paint" {
  strata = after(stack([40]), 10)
  expect strata.pool(0, middle).total() > strata.pool(0, middle + 1).total() > 0
}

test "a slow pigment keeps its oil wet" {
  var slow = Strata.new(small)
  slow.lay(1, middle, Coat { pigment: 30 * micron, drying: 0.1 }, 20 * micron)
  expect after(slow, 30).pool(1, middle).wet > 2 * after(stack([20]), 30).pool(1, middle).wet
}

test "all the oil is accounted for, however it's laid and however long it waits" (
  oil: [u8; 3],
  waits: List<u16>,
) {
  var strata = stack(oil.map(amount => Size(amount)))
  for days in waits { strata.wait(F64(days)) }
  tally = strata.oil.tally()
  expect tally.paint + tally.canvas + tally.air == oil.sum(amount => Int(amount) * micron)
  expect tally.air == strata.lost.sum()
}
