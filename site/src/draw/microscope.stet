// A cross-section as it looks under a microscope. Places in it are measured from the joint, at the
// top of the canvas. The view is 1.0 high, and y runs up.
import browser
import graphics as g
import math { pi }
import shading {
  Rgb, Vec2, exp, floor, gray, mix, noise, random, saturate, sin, smoothstep, srgb, vec2,
}
import ../film { whole_cell }
import ../section { Section }
import ../strata { Stratum, Tier, top_level }
import ./patina

const resin = srgb(0x27303d)
const linen = srgb(0x9a8058)
const wet_oil = srgb(0xffc125)
const hard_oil = srgb(0x6e4a1a)

// How far up the view the top of the canvas is.
const canvas_top: F32 = 0.24

// Whole paint is drawn as if its crack began here, and so went through no layer.
const above_the_paint = top_level + 1

// A Section in the view's units. `scale` is the height of a micron. `crack_level` is the lowest
// level that the crack goes through, and `load` is the strain over the strength.
data Slide {
  left: [Stratum; 4],
  right: [Stratum; 4],
  scale: F32,
  crack_level: Int,
  gap: F32,
  load: F32,
  yellowing: F32,
  wrinkles: F32,
  seconds: F32,
}

pub fn draw(canvas: HTMLCanvasElement, section: Section, seconds: F32) {
  frame = g.Frame.new(canvas)
  (slide, aspect) = (Slide.of(section, seconds), F32(frame.width) / F32(frame.height))
  frame.render_to_screen(resin, (edit pass) => pass.fill(pixel => {
    slide.color_at(vec2((pixel.uv.x - 0.5) * aspect, 1 - pixel.uv.y - canvas_top))
  }))
}

fn Slide.of(section: Section, seconds: F32) -> Slide {
  // The layer that the words call the top is drawn split, and after sliding none below it is.
  claim if section.crack is some(crack) {
    result.crack_level
      == if crack.cause.is_from_sliding { crack.top.tier.level } else { Tier.underpainting.level }
  }

  claim if section.crack is none { result.crack_level > top_level }

  (left, right) = (section.left.strata, section.right.strata)
  var depth: F32 = 0
  for level in 1..=top_level { depth += max(left[level].thickness, right[level].thickness) }

  is_cracked = section.crack is not none
  Slide {
    left,
    right,
    scale: 0.54 / max(depth, 90),
    crack_level: match section.crack {
      some(crack) if crack.cause.is_from_sliding => crack.top.tier.level
      some(_) => Tier.underpainting.level
      none => above_the_paint
    },
    gap: 0.03 + F32(section.gap) / F32(whole_cell) * 1.3,
    load: if is_cracked { 0 } else { F32(section.strain) / F32(max(section.strength, 1)) },
    yellowing: (section.left.yellowing + section.right.yellowing) / 2,
    wrinkles: (section.left.wrinkles + section.right.wrinkles) / 2,
    seconds,
  }
}

fn Slide.color_at(self, at: Vec2) -> Rgb {
  if at.y < 0 { return canvas_color(at, @left[0]) }
  var bottom: F32 = 0, color = resin
  for level in 1..=top_level {
    stratum = @stratum_at(level, at.x)
    top = bottom + stratum.thickness * @scale * @unevenness(level, at.x)
    lift = if level >= @crack_level {
      exp(-at.x.abs() * 3.5) * (0.025 + @yellowing * 0.07)
    } else {
      0
    }

    height = (at.y - bottom - lift) / max(top - bottom, 0.0001)
    coverage = smoothstep(0.004, -0.004, at.y - top - lift) * shading.step(-0.001, height)
    if coverage > 0 {
      paint = paint_color(stratum, @slid(level, at), height, @seconds)
        * patina.tint(@yellowing * height * 0.7)
      color = color.mix(paint, coverage * (1 - @crack_at(level, at)))
    }

    bottom = top
  }

  color.mix(gray(0.75), arrows(vec2(at.x.abs(), at.y - 0.68), @load))
}

// The left cell's paint gives way to the right one's. Where one of them has none, the other's thins
// out.
fn Slide.stratum_at(self, level: Int, x: F32) -> Stratum {
  (left, right) = (@left[level], @right[level])
  share = smoothstep(-0.7, 0.7, x)
  thickness = mix(left.thickness, right.thickness, share)
  weight = right.thickness * share / max(thickness, 0.0001)
  Stratum {
    thickness,
    color: left.color.mix(right.color, weight),
    richness: mix(left.richness, right.richness, weight),
    hardness: mix(left.hardness, right.hardness, weight),
  }
}

fn Slide.unevenness(self, level: Int, x: F32) -> F32 {
  0.92 + noise(vec2(x * 3, F32(level) * 7)) * 0.16 + sin(x * 11) * @wrinkles * 0.13
}

// Where the paint that's here was before it drew back from the crack.
fn Slide.slid(self, level: Int, at: Vec2) -> Vec2 {
  shift = if level >= @crack_level { shading.sign(at.x) * @gap / 2 } else { 0 }
  vec2(at.x - shift + F32(level) * 9, at.y)
}

// 1.0 inside the crack, which is ragged, and widens toward the top.
fn Slide.crack_at(self, level: Int, at: Vec2) -> F32 {
  if level < @crack_level { return 0 }
  wander = (noise(vec2(at.y * 9, 3)) - 0.5) * 0.06 + (noise(at * 40) - 0.5) * 0.015
  smoothstep(0.004, -0.004, (at.x + wander).abs() - @gap * (0.25 + at.y * 0.5))
}

// Grains of pigment lie in oil. `height` runs from 0.0 to 1.0 up the layer, and the oil is hard
// from the top down.
fn paint_color(stratum: Stratum, at: Vec2, height: F32, seconds: F32) -> Rgb {
  front = (1 - stratum.hardness) * 1.1 - 0.08 + (noise(at * 14) - 0.5) * 0.1
  glisten = 0.6 + noise(at * 12 + vec2(seconds * 0.5, seconds * 0.3)) * 0.6
  binder = hard_oil
    .mix(stratum.color, 0.42)
    .mix(wet_oil * glisten, smoothstep(0.04, -0.04, height - front))
  size = 0.78 - stratum.richness * 0.66
  fine = binder.mix(stratum.color * 0.8, grains(at * 58, size * 0.85))
  fine.mix(stratum.color * (0.85 + noise(at * 30) * 0.4), grains(at * 23, size * 0.8))
    * (0.6 + smoothstep(0, 0.12, height) * 0.4)
}

// 1.0 inside a grain. There's one in each unit square, of about this radius.
fn grains(at: Vec2, radius: F32) -> F32 {
  turned = at.rotate(shading.direction(0.5))
  square = turned.map(floor)
  seed = square.x.to_int_clamped(-9999, 9999) * 7919 + square.y.to_int_clamped(-9999, 9999) * 3
  size = min(radius * (0.5 + random(seed) * 0.7), 0.5)
  center = square + 0.5 + (vec2(random(seed + 1), random(seed + 2)) - 0.5) * (1 - 2 * size)
  smoothstep(0.08, -0.08, (turned - center).length() - size)
}

// Threads seen end on, with one that weaves between them, in a white ground that the oil stains.
fn canvas_color(at: Vec2, canvas: Stratum) -> Rgb {
  wave = sin(at.x * pi / 0.4) * 0.045
  along = shading.modulo(at.x, 0.4) - 0.2
  end_on = (vec2(along, at.y + 0.145 + shading.sign(wave) * 0.025) / vec2(0.15, 0.045)).length()
  weaving = (at.y + 0.145 - wave * 1.2).abs() / 0.028
  fibers = if end_on < 1 {
    0.45 + grains(at * 70, 0.45) * 0.6
  } else {
    0.55 + noise(vec2(at.x * 6, weaving * 3)) * 0.7
  }

  packing = if at.y > -0.145 + wave * 1.2 {
    canvas.color * (0.65 + noise(at * 60) * 0.25)
  } else {
    resin
  }

  stain = saturate(canvas.richness * 2) * smoothstep(-0.3, 0, at.y)
  packing.mix(linen * fibers, smoothstep(1.1, 0.9, min(end_on, weaving))) * patina.tint(stain * 1.3)
}

// Two arrows pull away from the joint, and grow as its strain nears its strength.
fn arrows(at: Vec2, load: F32) -> F32 {
  tip = 0.06 + saturate(load) * 0.9
  half_width = if at.x > tip - 0.07 { (tip - at.x) * 0.55 } else { 0.009 }
  smoothstep(0.004, -0.004, at.y.abs() - half_width) * shading.step(0.04, at.x)
    * smoothstep(0.03, 0.1, load)
}
