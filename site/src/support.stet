// The stretched canvas that every picture is painted on. Places on it are in millimeters from the
// top left corner of what the frame leaves showing.
import shading { Vec2, direction, sin, vec2 }
import ./lattice { Lattice }

pub const size = vec2(176, 132)

// The cells go on for a little way under the frame.
pub const margin: F32 = 3.5
pub const cells = Lattice { columns: 183, rows: 162 }

// Cracks run between cells, so on a straight lattice they'd keep to three directions. A few
// ripples bend it. Each only slides the canvas along its own crests, so it can be undone exactly.
const ripple_count = 6

// The ripples together never move a point this far.
pub const deepest_bend: F32 = 3.5

fn ripple(number: Int, at: Vec2) -> Vec2 {
  heading = direction(F32(number) * 2.4 + 0.3)
  wavelength = 1.1 + F32(number) * 0.42
  heading.perpendicular() * (sin(at.dot(heading) / wavelength + F32(number)) * wavelength * 0.27)
}

// Where a point of the lattice is on the canvas.
pub fn from_lattice(point: Vec2) -> Vec2 {
  var at = point - margin
  for number in 0..ripple_count { at += ripple(number, at) }
  at
}

pub fn to_lattice(place: Vec2) -> Vec2 {
  var at = place
  for number in reverse 0..ripple_count { at -= ripple(number, at) }
  at + margin
}

pub fn nearest_showing(place: Vec2) -> Vec2 { place.max(Vec2.zero()).min(size) }

pub fn is_showing(place: Vec2) -> Bool { 0 <= place.x <= size.x and 0 <= place.y <= size.y }
