// The network of cracks, as lines. A crack runs between two corners of a cell, so it would zigzag
// if each corner weren't drawn toward the others that it's linked to.
import gpu
import graphics as g
import shading { Quad, Rgba, Vec2, mix, random, rgba, saturate, smoothstep, vec2 }
import ../lattice { Axis }
import ../support { cells }
import ../survey

// Each cell has two corners of its own, at its lower right and at its bottom. `width` is that of
// the cracks that meet there, in millimeters.
data Corner { home: Vec2, at: Vec2, width: F32 = 0.0 }

// `looseness` is high for a crack in a top coat that has slid apart. A crack that's one side long
// has a tip at each end, so it has a `bulge`, which is its width halfway along.
data Segment {
  from: Vec2 = Vec2.zero(),
  to: Vec2 = Vec2.zero(),
  from_width: F32 = 0.0,
  to_width: F32 = 0.0,
  bulge: F32 = 0.0,
  looseness: F32 = 0.0,
  is_open: Bool = false,
}

pub type Network {
  sides: gpu.Buffer<Corner>,
  bottoms: gpu.Buffer<Corner>,
  segments: gpu.Buffer<Segment>,
}

const count = cells.size()
const row = cells.stride(:south_west)

// Real cracks are too fine to see on a screen, so they're drawn this much wider.
const exaggeration: F32 = 1.7

// The paint curls up for this far on each side of a crack.
const curl_reach: F32 = 1.7

pub fn Network.new() -> Network {
  Network {
    sides: gpu.Buffer.of(corners(vec2(0.5, 0.289), 0)),
    bottoms: gpu.Buffer.of(corners(vec2(0, 0.577), 2 * count)),
    segments: gpu.Buffer.of(List.filled(3 * count, Segment {})),
  }
}

fn corners(offset: Vec2, seed: Int) -> List<Corner> {
  List.filled_by(count, cell => {
    jitter = vec2(random(seed + 2 * cell), random(seed + 2 * cell + 1)) - 0.5
    home = support.from_lattice(cells.center(cell) + offset + jitter * 0.4)
    Corner { home, at: home }
  })
}

// `packed_gaps` is from a Survey.
pub fn Network.update(edit self, packed_gaps: [u32]) {
  gaps = gpu.Buffer.of(packed_gaps)

  // It starts afresh, so that the drawing of an age doesn't depend on the ages drawn before it.
  @bottoms.each((_, edit corner) => { corner.at = corner.home })
  for _ in 0..3 { @straighten(gaps) }

  @segments.each((k, edit segment) => {
    (cell, axis) = (k / 3, Axis.all[k % 3])
    from = if axis == :south_west { item(@sides, cell - 1) } else { item(@sides, cell) }
    to = if axis == :east { item(@bottoms, cell - row) } else { item(@bottoms, cell) }
    width = survey.gap_width(item(gaps, cell), axis)
    segment = Segment {
      from: from.at,
      to: to.at,
      from_width: from.width,
      to_width: to.width,
      bulge: if from.width + to.width == 0 { drawn_width(width) } else { 0 },
      looseness: Rgba.from_bytes(item(gaps, cell)).a,
      is_open: width > 0,
    }
  })
}

fn Network.straighten(edit self, gaps: gpu.Buffer<u32>) {
  @sides.each(
    (cell, edit corner) => corner.follow(
      link(item(@bottoms, cell - row), item(gaps, cell), :east)
        + link(item(@bottoms, cell), item(gaps, cell), :south_east)
        + link(item(@bottoms, cell + 1), item(gaps, cell + 1), :south_west)
    )
  )
  @bottoms.each(
    (cell, edit corner) => corner.follow(
      link(item(@sides, cell + row), item(gaps, cell + row), :east)
        + link(item(@sides, cell), item(gaps, cell), :south_east)
        + link(item(@sides, cell - 1), item(gaps, cell), :south_west)
    )
  )
}

// The cells at the top and bottom have neighbors that don't exist, but they never crack.
inline fn item<T: Plain>(buffer: gpu.Buffer<T>, cell: Int) -> T {
  buffer.items()[cell.clamp(0, buffer.size - 1)]
}

// Totals over the cracks that meet at a corner. `x` and `y` are for their other ends.
data Links { x: F32 = 0.0, y: F32 = 0.0, width: F32 = 0.0, number: F32 = 0.0 }
Links is vector

fn link(other: Corner, gaps: u32, axis: Axis) -> Links {
  width = survey.gap_width(gaps, axis)
  if width == 0 { Links {} } else { Links { x: other.at.x, y: other.at.y, width, number: 1 } }
}

// A crack tapers to nothing at its tip.
fn Corner.follow(edit self, links: Links) {
  mean = links / max(links.number, 1)
  @at = if links.number < 2 { @home } else { @home.mix(vec2(mean.x, mean.y), 0.72) }
  @width = if links.number < 2 { 0 } else { drawn_width(mean.width) }
}

fn drawn_width(gap: F32) -> F32 { gap * exaggeration + 0.04 }

// Draws how much of each pixel is crack in red, how far the paint has curled in green, and the
// crack's looseness in blue.
pub fn Network.draw(self, edit pass: g.RenderPass, pixel_size: F32) {
  pass.draw_quads(
    @segments,
    :max,
    segment => segment.quad(),
    (pixel, segment) => segment.shade(pixel.position_2d(), pixel_size),
  )
}

fn Segment.quad(self) -> Quad {
  reach = if @is_open { curl_reach } else { 0 }
  forward = (@to - @from).normalize_or_zero()
  Quad {
    center: @from.mix(@to, 0.5),
    across: forward * ((@to - @from).length() / 2 + reach),
    down: forward.perpendicular() * reach,
  }
}

fn Segment.shade(self, at: Vec2, pixel_size: F32) -> Rgba {
  span = @to - @from
  along = saturate((at - @from).dot(span) / max(span.length_squared(), 0.0001))
  distance = (at - @from.mix(@to, along)).length()
  width = mix(@from_width, @to_width, along) + @bulge * 4 * along * (1 - along)

  // A crack that's narrower than a pixel is drawn fainter, and no narrower.
  drawn = max(width, pixel_size)
  coverage = saturate((drawn / 2 - distance) / pixel_size + 0.5) * (width / drawn).sqrt()
  curl = saturate(1 - distance / curl_reach).powi(2) * smoothstep(0, 0.2, width)
  rgba(coverage, curl, if coverage > 0 { @looseness * smoothstep(0.1, 0.3, width) } else { 0 }, 0)
}
