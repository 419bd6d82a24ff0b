// A cross-section through two neighboring cells, and the joint between them.
import shading { Vec2 }
import ./diagnosis { Diagnosis }
import ./film { Film, Seam, whole_cell }
import ./lattice { Axis }
import ./painting { Painting }
import ./strata { Stratum, top_level }
import ./support

// A cell's levels, from the canvas up.
pub data Column { strata: [Stratum; 4], yellowing: F32, wrinkles: F32 }

// It's cut across `seam`. `described` is whichever of the two cells the words and the layer list
// are about. If there's a `crack`, the strain and the strength are from the moment that it opened.
// They're 0 if either cell is bare, and they and the gap are in millionths of a cell.
pub data Section {
  seam: Seam,
  center: Vec2,
  direction: Vec2,
  left: Column,
  right: Column,
  described: Column,
  strain: Int,
  strength: Int,
  gap: Int = 0,
  crack: Diagnosis? = none,
}

// Cuts across the nearest crack that's within `reach` millimeters, or else at the place itself.
pub fn cut(painting: Painting, place: Vec2, reach: F32) -> Section {
  claim never panics

  // It describes the cell that a crack is blamed on, or else the clicked one.
  claim result.describes(painting, result.crack?.cell else clicked_cell(painting, place))

  // That cell has paint, if there's a crack.
  claim if result.crack is some(diagnosis) {
    result.described.strata[diagnosis.top.tier.level].thickness > 0
  }

  // A crack's words and its figures are from the same crack.
  claim if result.crack is some(diagnosis) {
    any number, crack in painting.film.cracks {
      identical(diagnosis, painting.diagnoses[number])
        and (result.strain, result.strength) == (crack.strain, crack.strength)
    }
  }

  film = painting.film
  if nearest_crack(painting, place, reach) is some(number) { return across_crack(painting, number) }

  // The last cell has no next neighbor to be drawn beside.
  cell = film.lattice.cell_at(support.to_lattice(place))
  across(painting, side_of(film, min(cell, film.paint.size - 2)), cell)
}

// A crack that a cross-section has found, and the cell that it's blamed on.
pub data Site { seam: Seam, cell: Size }

// Where a cross-section is wanted, and how far from there a crack may be.
pub data Probe { place: Vec2, reach: F32, found: Site? = none }

// Once it has found a crack it keeps to that one, at any age, though others may be nearer.
pub fn Probe.cut(edit self, painting: Painting) -> Section {
  require @fits(painting)
  claim never panics
  claim @fits(painting)
  claim if old @found is none { identical(result, cut(painting, @place, @reach)) }
  claim if result.crack is some(crack) and old @found is none {
    @found == Site { seam: result.seam, cell: crack.cell }
  }

  claim if old @found is some(site) {
    @found == site
      and result.seam == site.seam
      and result.describes(painting, result.crack?.cell else site.cell)
      and (result.crack is none) == painting.film.cracks.all(crack => crack.seam != site.seam)
  }

  // Before that crack opened, the figures are what the same side had then.
  claim if old @found is some(site) and result.crack is none {
    result.strain == painting.film.strain(site.seam.cell, site.seam.axis)
      and result.strength == painting.film.weaker_strength(site.seam.cell, site.seam.axis)
  }

  // Afterward, they and the words are that crack's.
  claim if old @found is some(site) and result.crack is some(diagnosis) {
    any number, crack in painting.film.cracks {
      crack.seam == site.seam
        and identical(diagnosis, painting.diagnoses[number])
        and (result.strain, result.strength) == (crack.strain, crack.strength)
    }
  }

  if @found is some(site) {
    number = painting.film.cracks.find_where(crack => crack.seam == site.seam)
      else return across(painting, site.seam, site.cell)
    return across_crack(painting, number)
  }

  section = cut(painting, @place, @reach)
  @found = section.crack.map(crack => Site { seam: section.seam, cell: crack.cell })
  section
}

// Whether any crack that it has found is among this painting's cells.
pub fn Probe.fits(self, painting: Painting) -> Bool {
  site = @found else return true
  size = painting.film.lattice.size()
  site.cell < size and site.seam.cell < size - painting.film.lattice.stride(site.seam.axis)
}

pub spec fn clicked_cell(painting: Painting, place: Vec2) -> Size {
  painting.film.lattice.cell_at(support.to_lattice(place))
}

pub spec fn Section.describes(self, painting: Painting, cell: Size) -> Bool {
  every level in 0..=top_level {
    identical(@described.strata[level], painting.strata.stratum(level, cell))
  }
}

// A side that the cell shares with other paint, and a whole one for choice. If it has none, any
// will do to draw.
fn side_of(film: Film, cell: Size) -> Seam {
  var sides = Axis.all.map(axis => Seam { cell, axis })
  for axis in Axis.all {
    stride = film.lattice.stride(axis)
    if cell >= stride { sides.push(Seam { cell: cell - stride, axis }) }
  }

  sides.first_where(side => film.joint(side.cell, side.axis) == :whole)
    else sides.first_where(side => film.joint(side.cell, side.axis) == :open)
    else sides[0]
}

fn nearest_crack(painting: Painting, place: Vec2, reach: F32) -> Size? {
  (lattice, point) = (painting.film.lattice, support.to_lattice(place))
  var nearest: Size? = none, least = reach
  for number, crack in painting.film.cracks {
    // Bending is slow, so most cracks are ruled out before it.
    middle = lattice.center(crack.seam.cell) + crack.seam.axis.direction() / 2
    if (middle - point).length() > reach * 3 { continue }
    distance = (support.from_lattice(middle) - place).length()
    if distance < least { (nearest, least) = (number, distance) }
  }

  nearest
}

fn across_crack(painting: Painting, number: Size) -> Section {
  (crack, diagnosis) = (painting.film.cracks[number], painting.diagnoses[number])
  Section {
    ..across(painting, crack.seam, diagnosis.cell),
    strain: crack.strain,
    strength: crack.strength,
    gap: painting.film.gap(crack.seam.cell, crack.seam.axis),
    crack: diagnosis,
  }
}

fn across(painting: Painting, seam: Seam, described: Size) -> Section {
  (film, (cell, axis)) = (painting.film, (seam.cell, seam.axis))
  start = support.from_lattice(film.lattice.center(cell))
  center = support.from_lattice(film.lattice.center(cell) + axis.direction() / 2)
  Section {
    seam,
    center,
    direction: (center - start).normalize_or_zero(),
    left: column(painting, cell),
    right: column(painting, cell + film.lattice.stride(axis)),
    described: column(painting, described),
    strain: film.strain(cell, axis),
    strength: film.strength(cell, axis),
  }
}

fn column(painting: Painting, cell: Size) -> Column {
  wear = painting.wear[cell]
  Column {
    strata: [
      painting.strata.stratum(0, cell),
      painting.strata.stratum(1, cell),
      painting.strata.stratum(2, cell),
      painting.strata.stratum(3, cell),
    ],
    yellowing: F32(wear.yellowing),
    wrinkles: F32(wear.wrinkles),
  }
}

// How much of a crack's strain came from its neighbors, on top of the cell's own shrinking.
pub fn Section.share_passed_on(self) -> F64 {
  own = (@crack?.shrink else return 0.0) * F64(whole_cell)
  max(1.0 - own / F64(@strain), 0.0)
}
