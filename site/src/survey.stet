// What the page needs to know about a painting at one moment. Each cell is packed into the four
// bytes of a color, since that's far quicker to hand over than a record.
import shading { Rgba, rgba }
import ./calendar { Step }
import ./film { whole_cell }
import ./lattice { Axis }
import ./oil { Tally }
import ./painting { Painting }

// A cell's `condition` is its yellowing and its wrinkles. Its `gaps` are the widths of the cracks
// along its three axes, and how loose its paint has been.
pub data Survey {
  step: Step = 0,
  tally: Tally = Tally {},
  crack_count: Size = 0,
  conditions: List<u32> = [],
  gaps: List<u32> = [],
}

pub fn Survey.of(painting: Painting) -> Survey {
  size = painting.wear.size
  Survey {
    step: painting.step,
    tally: painting.strata.oil.tally(),
    crack_count: painting.film.cracks.size,
    conditions: List.filled_by(size, cell => condition(painting, cell).to_bytes()),
    gaps: List.filled_by(size, cell => gaps(painting, cell).to_bytes()),
  }
}

fn condition(painting: Painting, cell: Size) -> Rgba {
  wear = painting.wear[cell]
  rgba(F32(wear.yellowing), F32(wear.wrinkles), 0, 0)
}

fn gaps(painting: Painting, cell: Size) -> Rgba {
  rgba(
    packed_gap(painting, cell, :east),
    packed_gap(painting, cell, :south_east),
    packed_gap(painting, cell, :south_west),
    F32(painting.wear[cell].looseness),
  )
}

// A square root leaves room in one byte for a hairline and for a gap of a whole cell. It's 0.0 only
// where there's no crack.
fn packed_gap(painting: Painting, cell: Size, axis: Axis) -> F32 {
  if painting.film.joint(cell, axis) != :open { return 0 }
  max((F32(painting.film.gap(cell, axis)) / F32(whole_cell)).sqrt(), 0.02)
}

// The width of a crack in millimeters, from a cell's `gaps`.
pub fn gap_width(packed: u32, axis: Axis) -> F32 {
  roots = Rgba.from_bytes(packed)
  match axis {
    :east => roots.r * roots.r
    :south_east => roots.g * roots.g
    :south_west => roots.b * roots.b
  }
}

// For each cell, the color that a crack in the top coat lays bare.
pub fn undercoats(painting: Painting) -> List<u32> {
  List.filled_by(
    painting.wear.size,
    cell => painting.strata.color_under_top(cell).opaque().to_packed(),
  )
}
