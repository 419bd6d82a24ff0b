test "every place that shows is on an inner cell, and bending can be undone" {
  for x in 0..=176 by 2 {
    for y in 0..=132 by 2 {
      place = vec2(F32(x), F32(y))
      expect cells.is_inside(cells.cell_at(to_lattice(place)))
      expect (from_lattice(to_lattice(place)) - place).length() < 0.01
    }
  }
}
