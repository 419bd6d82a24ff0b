import shading { vec2 }
import ./paints { Pigment }

const habit = Habit { oil: 25, thickness: 40 }

fn dab(from: Vec2, to: Vec2, radius: F32, pigment: Pigment = :umber) -> Dab {
  Dab { from, to, radius, mixture: pigment.pure() }
}

test "a dab covers just the inner cells that it touches" {
  one = dab(vec2(each(-20.0, 61.0), 43), vec2(67, each(43.0, 300.0)), each(0.5, 4.0, 20.0))
  cover = Layer { habit, dabs: [one] }.cover(support.cells)
  for cell, found in cover {
    is_touched = one.distance_to(support.from_lattice(support.cells.center(cell))) <= one.radius
    expect (found is not none) == (is_touched and support.cells.is_inside(cell))
  }
}

test "a dab's distance is from its side, or from its nearer end" {
  stroke = dab(vec2(10, 10), vec2(20, 10), 1)
  places = [vec2(15, 10), vec2(12, 13), vec2(7, 6), vec2(32, 15)]
  expect places.map(place => stroke.distance_to(place)) == [0, 3, 5, 13]
  expect dab(vec2(10, 10), vec2(10, 10), 1).distance_to(vec2(13, 14)) == 5
}

type Coordinate = Int where -30 <= it <= 200

test "a dab shows just if some point along it is within its radius of the picture" (
  ends: [(Coordinate, Coordinate); 2],
) {
  [from, to] = ends.map(((x, y)) => vec2(F32(x), F32(y))) else never
  nearest = List
      .filled_by(2001, k => {
        at = from.mix(to, F32(k) / 2000)
        vec2(max(max(-at.x, at.x - 176), 0), max(max(-at.y, at.y - 132), 0)).length()
      })
      .min()
    else never

  // The points are less than 0.2 mm apart.
  expect dab(from, to, nearest + 0.01).is_showing()
  if nearest > 0.2 { expect not dab(from, to, nearest - 0.1).is_showing() }
}

test "a later dab covers an earlier one" {
  (under, over) = (dab(vec2(9, 9), vec2(20, 9), 3), dab(vec2(9, 9), vec2(9, 9), 2, :madder))
  cover = Layer { habit, dabs: [under, over] }.cover(support.cells)
  expect cover[support.cells.cell_at(support.to_lattice(vec2(9, 9)))] == over
  expect cover[support.cells.cell_at(support.to_lattice(vec2(18, 9)))] == under
}

test "a habit says how much of the paint is oil" {
  var strata = Strata.new(Lattice { columns: 7, rows: 7 })
  habit.lay(edit strata, :body, 26, Dab { ..dab(vec2(0, 0), vec2(0, 0), 1), load: 1.5 })
  expect strata.pool(2, 26).wet == 15_000 and strata.coat(2, 26).pigment == 45_000
}

test "yellow and blue make green, and white makes bitumen dry sooner" {
  green = Pigment.tin_yellow.mixed(:ultramarine, 0.4).color()
  expect green.g > green.r and green.g > green.b
  expect Pigment.bitumen.mixed(:lead_white, 0.5).drying > 1
}
