import ./film { Paint }
import ./lattice { Lattice }

const sheet_cells = Lattice { columns: 7, rows: 7 }
const middle = 26
const shrunk = Paint { shrink: 10_000, grip: 100, strength: 20_000 }

// A strip of paint one cell high, in which only the cells with these strengths can't bear a strain
// of 10,000.
fn strip(weak_cells: [(Size, Int)]) -> Film {
  var film = Film.new(Lattice { columns: 50, rows: 2 }, List.filled(20, true))
  for cell in 0..20 { film.set_paint(cell, shrunk) }
  for (cell, strength) in weak_cells { film.set_paint(cell, Paint { ..shrunk, strength }) }
  film
}

fn cracked_after_split(take film: Film) -> List<Size> {
  split(edit film)
  film.cracks.map(crack => crack.seam.cell)
}

test "of the overstrained sides in a neighborhood, only the worst cracks" {
  expect cracked_after_split(strip([(0, 9_000), (2, 8_000)])) == [1]
  expect cracked_after_split(strip([(0, 8_000), (2, 9_000)])) == [0]
}

test "overstrained sides that are far apart crack in the same step, the worse one first" {
  expect cracked_after_split(strip([(0, 9_999), (19, 8_000)])) == [18, 0]
}

test "a side that's strained to just its strength isn't cracked" {
  expect cracked_after_split(strip([(0, 10_000)])).is_empty()
}

// ## An island

// The middle cell and the six round it.
fn is_on_island(cell: Size) -> Bool {
  (sheet_cells.center(cell) - sheet_cells.center(middle)).length() < 1.1
}

// A sheet of paint in which every side round the island has cracked.
fn sheet_with_island() -> Film {
  size = sheet_cells.size()
  var film = Film.new(sheet_cells, List.filled_by(size, cell => sheet_cells.is_inside(cell)))
  for cell in 0..size { film.set_paint(cell, Paint { ..shrunk, strength: 0 }) }
  for cell in 0..size {
    for axis in Axis.all {
      if is_on_island(cell) == is_on_island(cell + sheet_cells.stride(axis)) { continue }
      expect film.try_to_crack(Seam { cell, axis })
    }
  }

  film
}

// The strains on the island after each step, and the cracks that open there.
fn history_of_island(island: [Paint; 5], beyond: [Paint; 5]) -> (List<Int>, List<Seam>) {
  var film = sheet_with_island(), strains = List<Int>()
  for cell in 0..film.paint.size {
    film.set_paint(cell, if is_on_island(cell) { island[cell % 5] } else { beyond[cell % 5] })
  }

  for _ in 0..12 {
    film.settle()
    split(edit film)
    for cell in 0..film.paint.size {
      if is_on_island(cell) {
        strains.extend(Axis.all.map(axis => film.strain(cell, axis)))
      }
    }
  }

  (strains, film.cracks.map(crack => crack.seam).filter(seam => is_on_island(seam.cell)))
}

test "an island strains and cracks in the same way, whatever lies beyond its cracks" (
  island: [Paint; 5],
  beyond: [Paint; 5],
) {
  expect history_of_island(island, beyond) == history_of_island(island, [Paint {}; 5])
}
