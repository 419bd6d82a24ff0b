// The picture as it was painted, in far finer detail than its cells have.
import gpu
import graphics as g
import math { pi }
import shading { Camera2d, Quad, Rgba, Vec2, direction, noise, smoothstep, vec2 }
import ../picture { Dab, Layer }
import ../strata { Tier, ground_color }
import ../support

// `relief` has the paint's height in millimeters in red, and how much it hides the weave in green.
pub type Brushwork { pub readonly colors: g.Texture, pub readonly relief: g.Texture }

pub fn Brushwork.new(width: g.Extent) -> Brushwork {
  height = max(width * 3 / 4, 1)
  sampler = g.Sampler { repeats: false, mipmaps: true, most_mipmaps: 2 }
  Brushwork {
    colors: g.create_texture_by_drawing(
      width,
      height,
      ground_color.opaque(),
      (edit _) => {},
      sampler: sampler,
    ),
    relief: g.create_texture_by_drawing(
      width,
      height,
      shading.transparent,
      (edit _) => {},
      sampler: sampler,
    ),
  }
}

// Paints these layers on a clean canvas.
pub fn Brushwork.repaint(self, layers: [Layer]) {
  @colors.redraw(ground_color.opaque(), (edit _) => {})
  @relief.redraw(shading.transparent, (edit _) => {})
  for index, layer in layers { @add(layer.dabs, Tier.all[index], layer.habit.thickness) }
}

// Paints these dabs over whatever is there.
pub fn Brushwork.add(self, dabs: [Dab], tier: Tier, microns: Int) {
  if dabs.is_empty() { return }
  items = gpu.Buffer.of(dabs)
  camera = Camera2d { top_left: Vec2.zero(), size: support.size }
  layers_below = Int(tier)
  (base, thickness) = (F32(layers_below) * 0.012, F32(microns) / 1000)
  @colors.redraw(none, (edit pass) => {
    pass.camera = camera
    pass.draw_quads(items, :alpha, outline, (pixel, dab) => color(dab, pixel.position_2d()))
  })

  @relief.redraw(none, (edit pass) => {
    pass.camera = camera
    pass.draw_quads(
      items,
      :alpha,
      outline,
      (pixel, dab) => relief(dab, pixel.position_2d(), base, thickness),
    )
  })
}

fn heading(dab: Dab) -> Vec2 { (dab.to - dab.from + vec2(0.001, 0)).normalize_or_zero() }

fn outline(dab: Dab) -> Quad {
  (forward, reach) = (heading(dab), dab.radius + fringe(dab))
  Quad {
    center: dab.from.mix(dab.to, 0.5),
    across: forward * ((dab.to - dab.from).length() / 2 + reach),
    down: forward.perpendicular() * reach,
  }
}

// What a dab leaves at one place. `bristles` runs in streaks from 0.0 to 1.0, and `off_center` is
// 1.0 at either side of the stroke.
data Mark { bristles: F32, off_center: F32, coverage: F32 }

fn mark(dab: Dab, at: Vec2) -> Mark {
  forward = heading(dab)
  along = dab.travel + (at - dab.from).dot(forward) + dab.seed * 300
  across =
    forward.cross(at - dab.from) + (noise(vec2(along * 0.2, 0.5)) - 0.5) * min(dab.radius, 3) * 0.22
  bristles = noise(vec2(across * 1.3 + dab.seed * 90, along * 0.07)) * 0.6
    + noise(vec2(across * 3.6 + dab.seed * 70, along * 0.14)) * 0.4
  solid = dab.radius * (0.9 + smoothstep(0.3, 0.7, bristles) * 0.1)
  coverage = smoothstep(solid + fringe(dab), solid, dab.distance_to(at))
  Mark {
    bristles,
    off_center: across.abs() / dab.radius,
    coverage: if coverage > 0 and is_near_its_cells(dab, at) { coverage } else { 0 },
  }
}

// How many millimeters its edge takes to fade.
fn fringe(dab: Dab) -> F32 { min(dab.radius, 1) * 0.2 }

// Paint is never drawn more than 1 mm from its cells, and the pixels blur it by the rest of that.
const farthest_from_cells: F32 = 0.75

const clicks_a_ring = 8

// Whether a click close by would land on a cell that this dab covers. That can fail even inside
// it, if it's fine enough to pass between the cells, or if they're all under the frame.
//
// It tries a ring of clicks, evenly spaced round the place and as far off as is allowed. The first
// is toward the dab's middle, and nearly always does. That ring can pass right round a lone cell
// that's close by, so a second is tried at half the distance.
fn is_near_its_cells(dab: Dab, at: Vec2) -> Bool {
  inward = (dab.nearest_to(at) - at + vec2(0.001, 0)).normalize_or_zero() * farthest_from_cells
  for k in 0..2 * clicks_a_ring {
    turn = direction(F32(k) * 2 * pi / F32(clicks_a_ring))
    is_outer_ring = k < clicks_a_ring
    click = at + inward.rotate(turn) * (if is_outer_ring { 1 } else { 0.5 })
    cell = support.cells.cell_at(support.to_lattice(support.nearest_showing(click)))
    if dab.covers(support.from_lattice(support.cells.center(cell))) { return true }
  }

  false
}

fn color(dab: Dab, at: Vec2) -> Rgba {
  here = mark(dab, at)
  (dab.mixture.color() * (1.1 - here.bristles * 0.2)).with_alpha(
    here.coverage * (0.7 + smoothstep(0.2, 0.6, here.bristles) * 0.3)
  )
}

// The brush plows furrows, and pushes up a ridge along each side.
fn relief(dab: Dab, at: Vec2, base: F32, thickness: F32) -> Rgba {
  here = mark(dab, at)
  ridge = smoothstep(0.4, 0.85, here.off_center) * 0.2
  height = base + thickness * dab.load * (0.35 + here.bristles * 0.85 + ridge)
  hiding = smoothstep(0, 0.1, base * 2 + thickness * dab.load)
  shading.rgba(height, hiding, 0, here.coverage)
}
