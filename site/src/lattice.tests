const small = Lattice { columns: 6, rows: 7 }

test "an inner cell's neighbors are a millimeter away, along each axis" (axis: Axis) {
  expect small.size().any_below(cell => small.is_inside(cell))
  for cell in 0..small.size() {
    if not small.is_inside(cell) { continue }
    ahead = small.center(cell + small.stride(axis)) - small.center(cell)
    behind = small.center(cell) - small.center(cell - small.stride(axis))
    expect (ahead - axis.direction()).length() < 0.001
    expect (behind - axis.direction()).length() < 0.001
  }
}

test "a point near a cell's center is in that cell, even on the edge" {
  for cell in 0..small.size() {
    expect small.cell_at(small.center(cell) + vec2(0.4, -0.4)) == cell
    expect small.cell_at(small.center(cell) + vec2(-0.4, 0.4)) == cell
  }
}

test "a point far outside is in a cell on the edge" {
  cell = small.cell_at(vec2(each(-90.0, 90.0), each(-90.0, 90.0)))
  expect cell < small.size() and not small.is_inside(cell)
}
