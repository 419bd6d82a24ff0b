const small = Lattice { columns: 6, rows: 7 }

test "an inner cell's neighbors are a millimeter away, along each axis" (axis: Axis) {
  expect small.size().any_below(cell => small.is_inside(cell))
  for cell in 0..small.size() {
    if not small.is_inside(cell) { continue }
    ahead = small.center(cell + small.stride(axis)) - small.center(cell)
    behind = small.center(cell) - small.center(cell - small.stride(axis))
    expect (ahead - axis.direction()).length() < 0.001
    expect (behind - axis.direction()).length() < 0.001
  }
}

test "a point near a cell's center is in that cell, even on the edge" {
  for cell in 0..small.size() {
    expect small.cell_at(small.center(cell) + vec2(0.4, -0.4)) == cell
    expect small.cell_at(small.center(cell) + vec2(-0.4, 0.4)) == cell
  }
}

test "a point far outside is in a cell on the edge" {
  cell = small.cell_at(vec2(each(-90.0, 90.0), each(-90.0, 90.0)))
  expect cell < small.size() and not small.is_inside(cell)
}

type Cell = Int where 0 <= it < 45

// Each step to a neighbor goes two half cells along a row, or one along and one row up or down.
fn steps_between(one: Size, other: Size) -> Int {
  rows = (small.row_of(one) - small.row_of(other)).abs()
  rows + max((small.indent_of(one) - small.indent_of(other)).abs() - rows, 0) / 2
}

test "each inner cell finds the nearest wanted one, or itself if there's none" (cells: List<Cell>) {
  wanted = cells.filter(cell => small.is_inside(cell))
  for cell, found in small.nearest(cell => wanted.has(cell)) {
    if not small.is_inside(cell) { continue }
    expect if wanted.is_empty() { found == cell } else { wanted.has(found) }
    expect wanted.all(other => steps_between(cell, found) <= steps_between(cell, other))
  }
}
