// The color and shape of what's at each place, before the lamp lights it.
import math { pi }
import shading { Rgb, Vec2, noise, saturate, sin, smoothstep, srgb, vec2 }
import ../support
import ./brushwork { Brushwork }

// `height` is in millimeters. `gloss` goes from 0.0 for chalk to 1.0 for varnish, and 2.0 for gold.
pub data Surface { color: Rgb, height: F32, gloss: F32 }

pub const frame_width: F32 = 9
const wall_color = srgb(0x27302c)
const gold = srgb(0x8a672f)
const bole = srgb(0x38200f)

// How far a place is outside the picture.
pub fn beyond_picture(at: Vec2) -> F32 {
  outside = (at - support.size / 2).abs() - support.size / 2
  max(outside.x, outside.y)
}

pub fn fresh_paint(brushwork: Brushwork, at: Vec2, pixel_size: F32) -> Surface {
  uv = at / support.size
  level = max(shading.log2(pixel_size * F32(brushwork.colors.width) / support.size.x), 0)
  relief = brushwork.relief.sample(uv, level)
  Surface {
    color: brushwork.colors.sample(uv, level).rgb(),
    height: relief.r + weave(at, pixel_size) * (1 - relief.g * 0.9),
    gloss: saturate(relief.g * 3),
  }
}

// The threads of the linen, which are left out where they'd be too fine to draw.
fn weave(at: Vec2, pixel_size: F32) -> F32 {
  threads = (at + vec2(noise(at * 0.3), noise(at * 0.3 + 9)) * 0.35) * (pi / 0.55)
  slubs = noise(at * vec2(0.15, 1.7)) + noise(at * vec2(1.7, 0.15))
  grid = (sin(threads.x) + sin(threads.y)) * 0.45 + sin(threads.x / 2) * sin(threads.y / 2) * 0.4
  (grid * smoothstep(0.45, 0.2, pixel_size) + slubs * 0.9) * 0.024
}

// A gilt molding, with a row of beads and then a hollow. The gold has worn off its high places.
pub fn frame(at: Vec2) -> Surface {
  out = beyond_picture(at)
  from_center = (at - support.size / 2).abs()
  along = if from_center.x - support.size.x / 2 == out { from_center.y } else { from_center.x }
  bead = dome(vec2(out - 2.2, shading.modulo(along, 2.2) - 1.1).length() / 1.05)
  height = 0.25 * smoothstep(0, 0.7, out)
    + bead * 0.5
    + smoothstep(3.4, 7.6, out).powi(2) * 0.9 * smoothstep(frame_width, 8.2, out)
    + dome((out - 7.6) / 1.3) * 0.4
  rubbing = smoothstep(0.3, 1, noise(at * 0.2) * 0.6 + noise(at * 2.3) * 0.4) * 0.5
  grime = smoothstep(1.3, 0.9, (out - 2.2).abs()) * smoothstep(0.4, 0, bead) * 0.85
  Surface {
    color: gold.mix(bole, max(rubbing, grime)),
    height: height + noise(at * 1.7) * 0.015,
    gloss: 2 - max(rubbing, grime),
  }
}

fn dome(off_center: F32) -> F32 { saturate(1 - off_center * off_center) }

// The frame's shadow is too long for the lighting to find, so it's painted on the wall.
pub fn wall(at: Vec2, lamp: Vec2) -> Surface {
  daylight = smoothstep(-3, 5, beyond_picture(at.mix(lamp, 0.035)) - frame_width)
  plaster = noise(at * 0.35) * 0.07 + noise(at * 1.1) * 0.02
  Surface { color: wall_color * (0.3 + daylight * 0.7), height: plaster + 0.3, gloss: 0 }
}
