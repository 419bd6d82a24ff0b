import ../brush { Brush, Stroke }
import ../subjects/catalog { Subject }
import ../swatches { lean }

// Places all round a dab, at this distance from the line that the brush followed.
fn places_round(dab: Dab, distance: F32) -> List<Vec2> {
  var places = List<Vec2>()
  for k in 0..12 {
    offset = direction(F32(k) * 0.5236 + dab.seed) * distance
    places.push(offset + if offset.dot(dab.to - dab.from) > 0 { dab.to } else { dab.from })
  }

  count = (dab.to - dab.from).length().to_int_clamped(0, 999)
  side = heading(dab).perpendicular() * distance
  for k in 0..count {
    middle = dab.from.mix(dab.to, F32(k) / F32(count))
    places.extend([middle + side, middle - side])
  }

  places.filter(support.is_showing)
}

// Whether a click within 0.9 mm of a place lands on a painted cell. That leaves a little of the
// millimeter for the blur of the screen's pixels.
fn is_found_near(cover: [Dab?], place: Vec2) -> Bool {
  for tenths in reverse 0..=9 {
    for k in 0..120 {
      click = support.nearest_showing(place + direction(F32(k) * 0.05236) * (F32(tenths) / 10))
      if cover[support.cells.cell_at(support.to_lattice(click))] is not none { return true }
    }
  }

  false
}

// The places where these dabs are drawn, however faintly, with no click nearby that finds them.
fn strays(dabs: List<Dab>) -> List<Vec2> {
  cover = Layer { habit: lean, dabs }.cover(support.cells)
  dabs.flat_map(dab => {
    [0, dab.radius * 0.9, dab.radius, dab.radius + 0.15, dab.radius * 1.1]
      .flat_map(distance => places_round(dab, distance))
      .filter(place => color(dab, place).a > 0 or relief(dab, place, 0, 0.1).a > 0)
      .filter(place => not is_found_near(cover, place))
  })
}

type Width = Int where 2 <= it <= 40

// In tenths of a millimeter, and as far out on the wall as a brush can reach from.
type Across = Int where -200 <= it <= 1960
type Down = Int where -200 <= it <= 1520

// A tap, and then a drag from there.
fn stroke_of(width: Width, from: Vec2, to: Vec2, number: u8) -> List<Dab> {
  var stroke = Stroke.new(Brush { width }, from, number)
  [some(copy stroke.latest), stroke.reach(to)].filter_map(dab => dab)
}

test "no brush draws paint more than 1 mm from where a click finds it" (
  width: Width,
  ends: [(Across, Down); 2],
  number: u8,
) {
  set_time_limit(4m)
  [from, to] = ends.map(((x, y)) => vec2(F32(x), F32(y)) / 10) else never
  expect strays(stroke_of(width, from, each(from, to), number)) == []
}

test "nor does one that only grazes the picture from the frame" (
  width: Width,
  y: Down,
  number: u8,
) {
  set_time_limit(4m)
  at = vec2(each(0.05, 0.3) - F32(width) / 2, F32(y) / 10)
  expect strays(stroke_of(width, at, at, number)) == []
}

test "nor do the ready pictures, whose finest lines pass between the cells" {
  set_time_limit(4m)
  for dabs in each(Subject.estuary, :lemons, :strips).paint() { expect strays(dabs) == [] }
}

test "a stroke is solid for nine tenths of its brush's width, and ragged beyond" (
  width: Width,
  slant: u8,
  number: u8,
) {
  set_time_limit(4m)
  reach = direction(F32(slant)) * 80
  dab = stroke_of(width, support.size / 2 - reach, support.size / 2 + reach, number)[1]
  expect places_round(dab, dab.radius * 0.9).all(place => mark(dab, place).coverage > 0.99)

  rim = places_round(dab, dab.radius * 0.95 + 0.1).map(place => mark(dab, place).coverage)
  expect rim.any(coverage => coverage > 0.7) and rim.any(coverage => coverage < 0.3)
}
