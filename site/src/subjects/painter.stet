// An imaginary painter, who fills shapes with brushstrokes to make the pictures that come ready.
import shading { Vec2, direction, noise, random, saturate, vec2 }
import ../paints { Mixture }
import ../picture { Dab }
import ../support

// What goes at one place. `depth` is how far inside the shape that is, and is negative outside it.
// `heading` is the angle that the brush moves at.
pub data Touch { depth: F32, mixture: Mixture, heading: F32 = 0.0, load: F32 = 1.0 }

// A part of the canvas to work on.
pub data Area { low: Vec2, high: Vec2 }

pub const everywhere = Area { low: vec2(-3, -3), high: support.size + 3 }

pub fn around(center: Vec2, reach: Vec2) -> Area {
  Area { low: center - reach, high: center + reach }
}

// The depth of a shape that has no edges.
pub const boundless: F32 = 99

// Blocks a shape in with a brush of this radius, and then tidies its edges with a finer one.
pub fn fill(edit dabs: List<Dab>, area: Area, radius: F32, shape: fn(Vec2) -> Touch) {
  for start in scatter(area, radius * 1.25, dabs.size) {
    if shape(start).depth > radius * 0.7 { stroke(edit dabs, start, radius, shape) }
  }

  fine = max(radius * 0.4, 0.7)
  for start in scatter(area, fine * 1.2, dabs.size) {
    if fine * 0.4 < shape(start).depth < radius * 1.1 { stroke(edit dabs, start, fine, shape) }
  }
}

// Places that are about `spacing` apart, in no order.
fn scatter(area: Area, spacing: F32, seed: Int) -> List<Vec2> {
  counts = (area.high - area.low) / spacing + 1
  (columns, rows) = (counts.x.to_int_clamped(1, 999), counts.y.to_int_clamped(1, 999))
  order = List.filled_by(columns * rows, k => k).sorted_by(k => random(seed + 3 * k))
  order.map(k => {
    jitter = vec2(random(seed + 3 * k + 1), random(seed + 3 * k + 2)) - 0.5
    area.low + (vec2(F32(k % columns), F32(k / columns)) + jitter * 0.7) * spacing
  })
}

// One stroke, which goes both ways from `middle`, and stops short where the shape ends.
fn stroke(edit dabs: List<Dab>, middle: Vec2, size: F32, shape: fn(Vec2) -> Touch) {
  (touch, seed) = (shape(middle), random(dabs.size))
  radius = size * (0.85 + seed * 0.3)
  var reach = direction(touch.heading + (random(dabs.size + 1) - 0.5) * 0.35)
    * (radius * (1 + random(dabs.size + 2) * 1.6))
  for _ in 0..3 {
    room = min(shape(middle - reach).depth, shape(middle + reach).depth)
    if room < min(touch.depth, radius) * 0.6 { reach = reach * 0.5 }
  }

  load = touch.load * (0.8 + random(dabs.size + 3) * 0.4)
  dabs.push(Dab {
    from: middle - reach,
    to: middle + reach,
    radius,
    mixture: touch.mixture,
    load,
    seed,
  })
}

pub fn line(edit dabs: List<Dab>, from: Vec2, to: Vec2, radius: F32, mixture: Mixture) {
  dabs.push(Dab { from, to, radius, mixture, seed: random(dabs.size) })
}

// ## Shapes

// Roughly how far inside an ellipse a place is.
pub fn ellipse(at: Vec2, center: Vec2, radii: Vec2) -> F32 {
  scaled = (at - center) / radii
  slope = (scaled / radii).length() / max(scaled.length(), 0.001)
  min((1 - scaled.length()) / max(slope, 0.001), min(radii.x, radii.y))
}

// How far inside a convex shape a place is. The corners go clockwise.
pub fn polygon(at: Vec2, corners: [Vec2]) -> F32 {
  var depth = boundless
  for k, corner in corners {
    side = (corners[(k + 1) % corners.size] - corner).normalize_or_zero()
    depth = min(depth, side.cross(at - corner))
  }

  depth
}

// Billowing noise from 0.0 to 1.0.
pub fn billow(at: Vec2) -> F32 {
  saturate(noise(at) * 0.6 + noise(at * 2.1 + 7) * 0.27 + noise(at * 4.7 + 3) * 0.13)
}
