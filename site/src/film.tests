// A strip of paint one cell high, which is `length` cells long and begins at cell 0.
fn strip(length: Size, paint: Paint) -> Film {
  var film = Film.new(Lattice { columns: 50, rows: 2 }, List.filled(length, true))
  for cell in 0..length { film.set_paint(cell, paint) }
  film
}

fn come_to_rest(edit film: Film) {
  for _ in 0..200 { film.settle() }
}

const shrunk = Paint { shrink: 10_000, grip: 100, strength: 5_000 }

test "a strip is most strained in the middle, where it can't slide" {
  var film = strip(41, shrunk)
  come_to_rest(edit film)
  expect 9_900 < film.strain(20, :east) <= 10_000
  expect film.strain(0, :east) < 3_000
}

test "a cell cracks when its strain exceeds its strength, and not when they're equal" {
  var film = strip(4, Paint { ..shrunk, strength: 10_000 })
  expect film.strain(1, :east) == 10_000
  expect not film.try_to_crack(Seam { cell: 1, axis: :east })

  film.set_paint(2, Paint { ..shrunk, strength: 9_999 })
  expect film.try_to_crack(Seam { cell: 1, axis: :east })
  expect film.cracks.map(crack => (crack.strain, crack.strength)) == [(10_000, 9_999)]
  expect not film.try_to_crack(Seam { cell: 1, axis: :east })
}

test "a crack gapes, and relieves the paint beside it" {
  var film = strip(41, shrunk)
  expect film.try_to_crack(Seam { cell: 20, axis: :east })
  come_to_rest(edit film)
  expect film.strain(20, :east) == 0 and film.strain(21, :east) < 3_000
  expect film.gap(20, :east) > 50_000 and film.gap(21, :east) == 0
}

test "shrinking is felt along a strip, but not beyond a crack" (extra: u16) {
  for is_cracked in [false, true] {
    var calm = strip(8, shrunk)
    if is_cracked { expect calm.try_to_crack(Seam { cell: 3, axis: :east }) }
    var pulled = copy calm
    pulled.set_paint(4, Paint { ..shrunk, shrink: 20_000 + Int(extra) })
    come_to_rest(edit calm)
    come_to_rest(edit pulled)
    expect (pulled.strain(1, :east) == calm.strain(1, :east)) == is_cracked
  }
}

test "bare canvas isn't joined to the paint beside it" {
  film = Film.new(Lattice { columns: 50, rows: 2 }, [true, true, false, true])
  expect [0, 1, 2, 3].map(cell => film.joint(cell, :east)) == [:whole, :absent, :absent, :absent]
}

test "a sheet that shrinks evenly is strained alike along each axis, and gapes alike" (axis: Axis) {
  (lattice, middle) = (Lattice { columns: 7, rows: 7 }, 26)
  var film = Film.new(lattice, List.filled_by(lattice.size(), cell => lattice.is_inside(cell)))
  for cell in 0..lattice.size() { film.set_paint(cell, shrunk) }

  // The slanting axes are a shade short, since 866 is rounded down.
  expected = if axis == :east { 10_000 } else { 9_999 }
  expect film.strain(middle, axis) == expected
  expect film.try_to_crack(Seam { cell: middle, axis })
  expect film.gap(middle, axis) == expected
}

test "a lone pair of cells draws together along its own axis, and relieves its strain" (
  axis: Axis,
) {
  (lattice, first) = (Lattice { columns: 7, rows: 7 }, 26)
  pair = [first, first + lattice.stride(axis)]
  var film = Film.new(lattice, List.filled_by(lattice.size(), cell => pair.has(cell)))
  for cell in pair { film.set_paint(cell, shrunk) }
  come_to_rest(edit film)

  // At rest the pull equals the grip, so the strain is 10,000 / (1 + 2 * 1000 / 100).
  expect (film.strain(first, axis) - 476).abs() < 10
  expect film.motions[first].x.shift * axis.across > 0
}
