// A picture as the painter made it: her brushstrokes, and her habits in each layer.
import shading { Vec2, saturate, vec2 }
import ./lattice { Lattice }
import ./paints { Mixture }
import ./strata { Coat, Strata, Tier, micron }
import ./support

pub table Wait | label: Str    | days: F64 {
  no_time      | "Not at all"  | 0.0
  day          | "A day"       | 1.0
  week         | "A week"      | 7.0
  month        | "A month"     | 30.0
  half_year    | "Half a year" | 182.0
  two_years    | "Two years"   | 730.0
}

// The share of the paint that's oil, in percent.
pub type Richness = Int where 15 <= it <= 70
pub type Microns = Int where 15 <= it <= 180

// `wait` is how long the layer may dry before the next one covers it.
pub data Habit { oil: Richness, thickness: Microns, wait: Wait = :month }

// A short, straight piece of a brushstroke. `load` scales its layer's thickness. `travel` is how
// far the brush had come by `from`, and `seed` is the same for all of one stroke.
pub data Dab {
  from: Vec2,
  to: Vec2,
  radius: F32,
  mixture: Mixture,
  load: F32 = 1.0,
  travel: F32 = 0.0,
  seed: F32 = 0.0,
}

// The nearest place on the line that the brush followed.
pub fn Dab.nearest_to(self, place: Vec2) -> Vec2 {
  span = @to - @from
  @from.mix(@to, saturate((place - @from).dot(span) / max(span.length_squared(), 0.0001)))
}

pub fn Dab.distance_to(self, place: Vec2) -> F32 { (place - @nearest_to(place)).length() }

// Whether it paints the cell that has this center.
pub fn Dab.covers(self, center: Vec2) -> Bool { @distance_to(center) <= @radius }

// Whether any of it is on the part of the canvas that the frame leaves showing.
pub fn Dab.is_showing(self) -> Bool {
  size = support.size
  corners = [vec2(0, 0), vec2(size.x, 0), size, vec2(0, size.y)]
  if corners.any(corner => @distance_to(corner) <= @radius) { return true }
  if [@from, @to].any(end => (end - support.nearest_showing(end)).length() <= @radius) {
    return true
  }

  // A quick hand can go right across in one dab.
  (low, high) = (@from.min(@to), @from.max(@to))
  corners_to_one_side = corners.count(corner => (@to - @from).cross(corner - @from) > 0)
  low.x < size.x and low.y < size.y and high.x > 0 and high.y > 0 and 0 < corners_to_one_side < 4
}

pub data Layer { habit: Habit, dabs: List<Dab> = [] }

// `dabs` has a list for each layer, from the bottom up.
pub fn layers(dabs: [List<Dab>], habits: [Habit; 3]) -> List<Layer> {
  List.filled_by(habits.size, k => Layer { habit: habits[k], dabs: dabs[k] })
}

// For each cell, the last dab that touched it.
pub fn Layer.cover(self, lattice: Lattice) -> List<Dab?> {
  claim result.size == lattice.size()
  claim if @dabs.is_empty() { result.all(found => found is none) }

  places = List.filled_by(lattice.size(), cell => support.from_lattice(lattice.center(cell)))
  var cover = List<Dab?>.filled(lattice.size(), none)
  for dab in @dabs {
    for cell in dab.cells_near(lattice) {
      if lattice.is_inside(cell) and dab.covers(places[cell]) { cover[cell] = dab }
    }
  }

  cover
}

// The cells in a box round the dab, which is wide enough to allow for the bends in the lattice.
fn Dab.cells_near(self, lattice: Lattice) -> List<Size> {
  reach = @radius + support.deepest_bend
  (low, high) = (@from.min(@to) + support.margin - reach, @from.max(@to) + support.margin + reach)
  var cells = List<Size>()
  for row in lattice.row_of(lattice.cell_at(low))..=lattice.row_of(lattice.cell_at(high)) {
    (left, right) = (lattice.cell_in_row(row, low.x), lattice.cell_in_row(row, high.x))
    for cell in left..=right { cells.push(cell) }
  }

  cells
}

// The picoliters of oil in a cell that this dab was the last to touch, if any did.
pub spec fn Habit.oil_held(self, found: Dab?) -> Int {
  dab = found else return 0
  (F32(@thickness * micron) * dab.load).to_int_clamped(micron, 1000 * micron) * @oil / 100
}

pub spec fn Layer.oil_held(self, lattice: Lattice) -> Int {
  @cover(lattice).sum(found => @habit.oil_held(found))
}

// Puts one cell's worth of a dab on the canvas.
pub fn Habit.lay(self, edit strata: Strata, tier: Tier, cell: Size, dab: Dab) {
  claim strata.oil.poured == old strata.oil.poured + @oil_held(dab)

  volume = (F32(@thickness * micron) * dab.load).to_int_clamped(micron, 1000 * micron)
  oil = volume * @oil / 100
  strata.lay(
    tier,
    cell,
    Coat { pigment: volume - oil, drying: dab.mixture.drying, color: dab.mixture.color() },
    oil,
  )
}
