// What the page needs to know about a painting at one moment. Each cell is packed into the four
// bytes of a color, since that's far quicker to hand over than a record.
import shading { Rgba, Vec2, rgba, tanh, vec2 }
import ./calendar { Step }
import ./film { Film, whole_cell }
import ./lattice { Axis }
import ./oil { Tally }
import ./painting { Painting }
import ./strata { Strata, micron, top_level }

// What the viewer has chosen to see.
pub table Lens | label: Str {
  lamp         | "Lamplight"
  oil          | "Oil"
  strain       | "Strain"
  when_new     | "When new"
}

// A cell's `condition` is its yellowing, its wrinkles and two readings that depend on the lens. Its
// `gaps` are the widths of the cracks along its three axes, and how loose its paint has been.
pub data Survey {
  lens: Lens = :lamp,
  step: Step = 0,
  tally: Tally = Tally {},
  conditions: List<u32> = [],
  gaps: List<u32> = [],
}

pub fn Survey.of(painting: Painting, lens: Lens) -> Survey {
  // The figures on the page are the ledger's. Its pools begin with the canvas's, one for each cell.
  spec oil = painting.strata.oil
  spec cells = painting.film.lattice.size()
  claim result.tally.canvas == oil.pools[..cells].sum(pool => pool.wet + pool.hard)
  claim result.tally.paint == oil.pools[cells..].sum(pool => pool.wet + pool.hard)
  claim result.tally.air == oil.air and result.tally.poured == oil.poured
  claim result.tally.paint + result.tally.canvas + result.tally.air == result.tally.poured
  claim result.step == painting.step and result.lens == lens
  claim result.conditions.size == cells and result.gaps.size == cells

  size = painting.wear.size
  Survey {
    lens,
    step: painting.step,
    tally: painting.strata.oil.tally(),
    conditions: List.filled_by(size, cell => condition(painting, cell, lens).to_bytes()),
    gaps: List.filled_by(size, cell => gaps(painting, cell).to_bytes()),
  }
}

fn condition(painting: Painting, cell: Size, lens: Lens) -> Rgba {
  wear = painting.wear[cell]
  readings = match lens {
    :oil => oil_readings(painting.strata, cell)
    :strain => vec2(load(painting.film, cell), 0)
    :lamp | :when_new => Vec2.zero()
  }

  rgba(F32(wear.yellowing), F32(wear.wrinkles), readings.x, readings.y)
}

// How much oil there is in all of a cell's levels, on a scale that levels off, and how wet it is.
fn oil_readings(strata: Strata, cell: Size) -> Vec2 {
  var total = 0, wet = 0
  for level in 0..=top_level {
    total += strata.pool(level, cell).total()
    wet += strata.pool(level, cell).wet
  }

  vec2(tanh(F32(total) / F32(70 * micron)).sqrt(), F32(wet) / F32(max(total, 1)))
}

// The greatest strain on any side of a cell, over the strength there.
fn load(film: Film, cell: Size) -> F32 {
  var greatest: F32 = 0
  for axis in Axis.all {
    for start in [cell, cell - film.lattice.stride(axis)] {
      if film.joint(start, axis) != :whole { continue }
      strain = F32(film.strain_squared(start, axis)).sqrt()
      greatest = max(greatest, strain / F32(max(film.strength(start, axis), 1)))
    }
  }

  greatest
}

fn gaps(painting: Painting, cell: Size) -> Rgba {
  rgba(
    packed_gap(painting, cell, :east),
    packed_gap(painting, cell, :south_east),
    packed_gap(painting, cell, :south_west),
    F32(painting.wear[cell].looseness),
  )
}

// A square root leaves room in one byte for a hairline and for a gap of a whole cell. It's 0.0 only
// where there's no crack.
fn packed_gap(painting: Painting, cell: Size, axis: Axis) -> F32 {
  if painting.film.joint(cell, axis) != :open { return 0 }
  max((F32(painting.film.gap(cell, axis)) / F32(whole_cell)).sqrt(), 0.02)
}

// The width of a crack in millimeters, from a cell's `gaps`.
pub fn gap_width(packed: u32, axis: Axis) -> F32 {
  roots = Rgba.from_bytes(packed)
  match axis {
    :east => roots.r * roots.r
    :south_east => roots.g * roots.g
    :south_west => roots.b * roots.b
  }
}

// For each cell, the color that a crack in the top coat lays bare.
pub fn undercoats(painting: Painting) -> List<u32> {
  List.filled_by(
    painting.wear.size,
    cell => painting.strata.color_under_top(cell).opaque().to_packed(),
  )
}
