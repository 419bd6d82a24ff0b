// A ring that's drawn over the painting, to show the brush or the place of a cross-section.
import gpu
import graphics as g
import shading { Quad, Rgba, Vec2, gray, saturate }

// If there's a `cut`, it's the direction of two ticks that stand out from the ring.
pub data Marker { center: Vec2, radius: F32, cut: Vec2 = Vec2.zero() }

pub fn Marker.draw(self, edit pass: g.RenderPass, pixel_size: F32) {
  pass.draw_quads(
    gpu.Buffer.of([self]),
    :alpha,
    marker => Quad.square(marker.center, marker.radius * 1.6 + pixel_size * 4),
    (pixel, marker) => outlined(marker.distance_to(pixel.position_2d()) / pixel_size),
  )
}

fn Marker.distance_to(self, at: Vec2) -> F32 {
  offset = at - @center
  along = offset.dot(@cut)
  tick = @cut * (shading.sign(along) * shading.clamp(along.abs(), @radius, @radius * 1.6))
  to_ring = (offset.length() - @radius).abs()
  if along == 0 { to_ring } else { min(to_ring, (offset - tick).length()) }
}

// A white line with a dark edge shows on any paint.
fn outlined(pixels_away: F32) -> Rgba {
  gray(saturate(1.6 - pixels_away)).with_alpha(saturate((3 - pixels_away) * 0.6))
}
