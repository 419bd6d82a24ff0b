// What the loss of oil does to one cell of paint: it shrinks, wrinkles, yellows and grows brittle.
import shading
import ./film { Paint, whole_cell }
import ./oil { Pool }
import ./strata { Level, Strata, hardness, micron, top_level }

// A summary of one cell's coats. Thicknesses are in microns, and the rest are shares from 0.0 to
// 1.0. `skin` is how hard the top coat is, and `wet_under` is how much of the paint under it is
// still wet oil.
pub data Core {
  top: Level = 0,
  thickness: F64 = 0.0,
  top_thickness: F64 = 0.0,
  richness: F64 = 0.0,
  skin: F64 = 0.0,
  wet_under: F64 = 0.0,
  lost: Size = 0,
}

pub fn Core.of(strata: Strata, cell: Size) -> Core {
  var top: Level = 0, volume_under = 0, wet_under = 0
  for level in reverse 1..=top_level {
    (pigment, pool) = (strata.coat(level, cell).pigment, strata.pool(level, cell))
    if top == 0 {
      if pigment > 0 { top = level }
      continue
    }

    volume_under += pigment + pool.total()
    wet_under += pool.wet
  }

  if top == 0 { return Core {} }
  (top_thickness, pool) = (strata.thickness(top, cell), strata.pool(top, cell))
  Core {
    top,
    thickness: top_thickness + F64(volume_under) / F64(micron),
    top_thickness,
    richness: F64(pool.total()) / F64(micron) / top_thickness,
    skin: hardness(pool),
    wet_under: F64(wet_under) / F64(max(volume_under, 1)),
    lost: strata.lost[cell],
  }
}

// How freely the top coat can slide on what's under it. A rich coat stays supple and goes with it.
pub fn Core.slipperiness(self) -> F64 {
  depth = @thickness - @top_thickness
  ease(0.06, 0.5, @wet_under) * ease(5.0, 50.0, depth) * (1.0 - 0.96 * ease(0.36, 0.56, @richness))
}

// `shrink` is a share of the cell's width, and `early_shrink` is the part of it that came from
// sliding on wet paint. The others go from 0.0 to about 1.0. `lost` is from the last Core that
// was seen.
pub data Wear {
  shrink: F64 = 0.0,
  early_shrink: F64 = 0.0,
  looseness: F64 = 0.0,
  wrinkles: F64 = 0.0,
  yellowing: F64 = 0.0,
  lost: Size = 0,
}

// Paint that's held firmly mostly gets thinner as it loses oil. On wet paint, it draws in sideways.
const shrink_when_held = 0.13
const shrink_when_sliding = 7.0

pub fn Wear.follow(edit self, core: Core, years: F64) {
  // Wet paint just flows, so only a skin can be strained.
  loss = F64(core.lost - @lost) / F64(micron) / core.thickness * core.skin
  sliding = loss * core.slipperiness() * shrink_when_sliding
  @shrink += loss * shrink_when_held + sliding
  @early_shrink += sliding
  @looseness = max(@looseness, core.slipperiness() * ease(0.0, 0.5, core.skin))

  // A rich skin swells as it forms, and slowly buckles if there's a deep pool of oil under it.
  pool = core.top_thickness * core.richness + (core.thickness - core.top_thickness) * core.wet_under
  buckling = ease(34.0, 68.0, pool) * ease(0.4, 0.54, core.richness)
  @wrinkles = max(@wrinkles, buckling * ease(0.15, 0.95, core.skin) * years / (years + 0.15))

  @yellowing = core.skin * (0.2 + core.richness * 1.5) * mellowing(years)
  @lost = core.lost
}

// Bare canvas darkens too, and most where oil has wicked into it.
pub fn Wear.stain(edit self, canvas: Pool, years: F64) {
  oil_microns = F64(canvas.total()) / F64(micron)
  @yellowing =
    min(oil_microns * 0.3, 0.55) * (0.4 + 0.6 * mellowing(years)) + 0.35 * mellowing(years)
}

fn mellowing(years: F64) -> F64 { years / (years + 90.0) }

// Oil is what lets paint stretch, and it stiffens with the years, though less if it floats on a
// soft layer. Deep or loose paint is held less firmly, so it breaks into larger islands.
pub fn Wear.paint(self, core: Core, years: F64, soundness: F64) -> Paint {
  stiffening = years / (years + 35.0) * (1.0 - 0.75 * ease(0.05, 0.5, @looseness))
  suppleness = 1.0 - 0.7 * stiffening
  strength = (0.003 + 0.045 * core.richness) * suppleness * soundness
  reach = 1.6 + core.thickness / 80.0 + @looseness * 1.5
  Paint {
    shrink: (@shrink * F64(whole_cell)).to_int_clamped(0, whole_cell / 4),
    grip: u16((1500.0 / (reach * reach)).to_int_clamped(1, 1500)),
    strength: (strength * F64(whole_cell)).to_int_clamped(0, whole_cell),
  }
}

// No two cells are equally strong, and a few have a speck of grit that a crack can start from.
pub fn soundness(cell: Size) -> F64 {
  has_grit = shading.random(2 * cell) < 0.004
  1.0 - 0.3 * F64(shading.random(2 * cell + 1)) - (if has_grit { 0.2 } else { 0.0 })
}

fn ease(from: F64, to: F64, x: F64) -> F64 {
  t = ((x - from) / (to - from)).clamp(0.0, 1.0)
  t * t * (3.0 - 2.0 * t)
}
