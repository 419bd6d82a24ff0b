import ../film { Film, Seam }
import ../painting { Painting }
import ../paints { Pigment }
import ../picture { Dab, Habit, Layer }
import ../section
import ../survey { Survey }
import ../swatches { aged, painted }
import ../viewpoint { Viewpoint }

// The size of a pixel in a close view, in millimeters.
const close_pixel: F32 = 0.05

// The test strips soon have cracks of every length, down to a single side.
fn cracked_strips() -> Painting { aged(painted(:strips, :hasty), 0.1) }

fn segments_of(painting: Painting) -> List<Segment> {
  var network = Network.new()
  network.update(Survey.of(painting, :lamp).gaps)
  network.segments.items().map(segment => segment)
}

test "a crack is drawn along each open joint, and along no other" {
  set_time_limit(4m)
  painting = cracked_strips()
  segments = segments_of(painting)
  expect painting.film.cracks.size > 100
  for cell in 0..count {
    for axis in Axis.all {
      segment = segments[3 * cell + Int(axis)]
      is_open = painting.film.joint(cell, axis) == :open
      expect (segment.quad().down.length() > 0) == is_open
      if is_open {
        expect segment.shade(segment.from.mix(segment.to, 0.5), close_pixel).r > 0.3
      }
    }
  }
}

test "cracks are drawn in the same places, whatever was drawn before" {
  set_time_limit(4m)
  painting = cracked_strips()
  var network = Network.new()
  for drawn in [aged(painting, 1.0), painting] { network.update(Survey.of(drawn, :lamp).gaps) }
  direct = segments_of(painting)
  for k, segment in network.segments.items() { expect segment == direct[k] }
}

fn are_neighbors(one: Int, other: Int) -> Bool {
  Axis.all.any(axis => cells.stride(axis) == (one - other).abs())
}

fn seam_between(one: Size, other: Size) -> Seam {
  axis = Axis.all.first_where(way => cells.stride(way) == (one - other).abs()) else never
  Seam { cell: min(one, other), axis }
}

// One end of a side, where its two cells meet a third, and the other cracks that reach it.
data End { point: Vec2, others: List<Seam> }

fn ends_of(film: Film, seam: Seam) -> List<End> {
  (one, other) = (seam.cell, seam.cell + cells.stride(seam.axis))
  around = Axis.all.flat_map(axis => [one - cells.stride(axis), one + cells.stride(axis)])
  around.filter(third => are_neighbors(third, other)).map(third => End {
    point: (cells.center(one) + cells.center(other) + cells.center(third)) / 3,
    others: [seam_between(one, third), seam_between(other, third)].filter(
      side => film.joint(side.cell, side.axis) == :open
    ),
  })
}

fn expect_drawn_at(end: End, place: Vec2, width: F32, segments: [Segment]) {
  expect (width == 0) == end.others.is_empty()

  // A tip is only jittered, by a fifth of a cell. Other corners are straightened too.
  offset = (support.to_lattice(place) - end.point).abs()
  if end.others.is_empty() { expect max(offset.x, offset.y) < 0.21 }
  for seam in end.others {
    other = segments[3 * seam.cell + Int(seam.axis)]
    expect [(other.from, other.from_width), (other.to, other.to_width)].has((place, width))
  }
}

test "cracks that meet are drawn joined, and a tip tapers to its side's corner" {
  set_time_limit(4m)
  painting = cracked_strips()
  segments = segments_of(painting)
  var cracks_by_tips = [0, 0, 0]
  for crack in painting.film.cracks {
    segment = segments[3 * crack.seam.cell + Int(crack.seam.axis)]
    ends = ends_of(painting.film, crack.seam)
    is_forward = (segment.to - segment.from).dot(ends[1].point - ends[0].point) > 0
    (from, to) = if is_forward { (ends[0], ends[1]) } else { (ends[1], ends[0]) }
    expect_drawn_at(from, segment.from, segment.from_width, segments)
    expect_drawn_at(to, segment.to, segment.to_width, segments)
    cracks_by_tips[ends.count(end => end.others.is_empty())] += 1
  }

  expect cracks_by_tips.all(seen => seen > 5)
}

// A patch of lead white on a deep pool of wet bitumen, which opens the widest cracks.
fn gaping_patch() -> Painting {
  patch = Dab { from: vec2(88, 66), to: vec2(88, 66), radius: 20, mixture: Pigment.bitumen.pure() }
  pool = Layer { habit: Habit { oil: 70, thickness: 180, wait: :no_time }, dabs: [patch] }
  white = Dab { ..patch, mixture: Pigment.lead_white.pure() }
  aged(
    Painting.new(cells, [pool, Layer { habit: Habit { oil: 30, thickness: 180 }, dabs: [white] }]),
    1.0,
  )
}

test "a click on any part of a drawn crack finds one, in the closest view on the largest screen" {
  set_time_limit(4m)
  var view = Viewpoint.new()
  view.resize(vec2(7680, 4320))
  view.magnify(viewpoint.closest)

  painting = if each(true, false) { cracked_strips() } else { gaping_patch() }
  drawn = segments_of(painting).filter(segment => segment.is_open)
  expect drawn.size > 500
  for segment in drawn {
    aside = (segment.to - segment.from).normalize_or_zero().perpendicular()
    for (end, width) in [(segment.from, segment.from_width), (segment.to, segment.to_width)] {
      // The patina's jaggedness moves an edge by up to 0.15 mm more.
      for edge in [end + aside * (width / 2 + 0.15), end - aside * (width / 2 + 0.15)] {
        expect section.cut(painting, edge, view.reach()).crack is not none
      }
    }
  }
}
