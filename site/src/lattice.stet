// The picture is divided into six-sided cells, a millimeter across. They're numbered along the
// rows, and each row is half a cell longer than `columns`, so every other row is indented and a
// cell's neighbors are always the same numbers away.
import shading { Vec2, vec2 }

pub const row_height: F32 = 0.866

// The ways from a cell to the three neighbors that come after it, in thousandths of a cell.
pub table Axis | across: Int | down: Int {
  east         | 1000        | 0
  south_east   | 500         | 866
  south_west   | -500        | 866
}

pub fn Axis.direction(self) -> Vec2 { vec2(F32(@across), F32(@down)) / 1000 }

pub type Count = Int where 2 <= it <= 1000

pub data Lattice { columns: Count, rows: Count }

pub fn Lattice.size(self) -> Size { @rows * (2 * @columns + 1) / 2 }

// How much greater the number of a cell's neighbor is than its own.
pub fn Lattice.stride(self, axis: Axis) -> Size {
  match axis {
    :east => 1
    :south_east => @columns + 1
    :south_west => @columns
  }
}

pub fn Lattice.row_of(self, cell: Int) -> Int { 2 * cell / (2 * @columns + 1) }

// How many half cells it is from the left edge.
fn Lattice.indent_of(self, cell: Int) -> Int { 2 * cell % (2 * @columns + 1) }

pub fn Lattice.center(self, cell: Int) -> Vec2 {
  vec2(F32(@indent_of(cell)) / 2, F32(@row_of(cell)) * row_height)
}

// Nothing is ever put on the cells round the edge, so nothing wraps from one row to the next.
pub fn Lattice.is_inside(self, cell: Int) -> Bool {
  0 < @row_of(cell) < @rows - 1 and 1 < @indent_of(cell) < 2 * @columns - 1
}

// The cell under a point, or one on the edge if the point is outside.
pub fn Lattice.cell_at(self, point: Vec2) -> Size {
  @cell_in_row((point.y / row_height + 0.5).to_int_clamped(0, @rows - 1), point.x)
}

// A row that isn't indented has one more cell, unless it's the last row.
pub fn Lattice.cell_in_row(self, row: Size, x: F32) -> Size {
  column = (x + 0.5 - F32(row % 2) / 2).to_int_clamped(0, @columns - row % 2)
  min((row * (2 * @columns + 1) + 1) / 2 + column, @size() - 1)
}

// For each cell, the one that `is_wanted` and is the fewest steps away across the inner cells. A
// cell that can reach none is given itself.
pub fn Lattice.nearest(self, is_wanted: fn(Size) -> Bool) -> List<Size> {
  var nearest = List<Size>.filled_by(@size(), cell => cell)
  var is_reached = nearest.map(is_wanted)
  var queue = nearest.filter(is_wanted), done = 0
  while done < queue.size {
    cell = queue[done]
    done += 1
    for axis in Axis.all {
      for neighbor in [cell - @stride(axis), cell + @stride(axis)] {
        if not @is_inside(neighbor) or is_reached[neighbor] { continue }
        (nearest[neighbor], is_reached[neighbor]) = (nearest[cell], true)
        queue.push(neighbor)
      }
    }
  }

  nearest
}
