import shading { vec2 }
import ./diagnosis { Cause }
import ./picture { Habit }
import ./swatches { aged, lean, medium, rich, swatch }

const middle = vec2(8, 6)

fn cause_in(habits: [Habit], years: F64) -> Cause? {
  cut(aged(swatch(habits), years), middle, 9).crack?.cause
}

test "each habit is blamed for its own cracks" {
  set_time_limit(4m)
  expect cause_in([rich, lean], 1.0) == :lean_over_fat
  expect cause_in([Habit { ..medium, wait: :no_time }, medium], 1.0) == :covered_too_soon
  expect cause_in([Habit { ..lean, oil: 16 }], 300.0) == :starved
  expect cause_in([rich], 300.0) == :too_rich
  expect cause_in([lean, medium], 300.0) == :old_age
}

test "a section of whole paint shows its layers, and a strain that it can bear" {
  found = cut(aged(swatch([lean, medium]), 5.0), middle, 9)
  expect found.crack is none and found.gap == 0 and 0 < found.strain < found.strength
  [_, under, over, unpainted] = found.left.strata
  expect 25 < under.thickness < 35 and 45 < over.thickness < 50 and unpainted.thickness == 0
  expect 0.3 < over.richness < 0.38 and over.hardness > 0.99
}

test "every crack can be picked out, with the figures from when it opened" {
  sample = aged(swatch([rich, lean]), 1.0)
  expect sample.film.cracks.size > 100
  for number, crack in sample.film.cracks {
    found = cut(sample, across(sample, crack.seam, crack.seam.cell).center, 3)
    expect (found.strain, found.strength) == (crack.strain, crack.strength)
    expect found.crack == sample.diagnoses[number]
    expect found.gap == sample.film.gap(crack.seam.cell, crack.seam.axis)
    expect 0.0 < sample.diagnoses[number].day <= sample.day()
  }
}

test "a crack is drawn between the two cells that it parted" {
  sample = aged(swatch([rich, lean]), 1.0)
  for crack in sample.film.cracks {
    (cell, axis) = (crack.seam.cell, crack.seam.axis)
    found = cut(sample, across(sample, crack.seam, cell).center, 3)
    for (side, at) in [(found.left, cell), (found.right, cell + sample.film.lattice.stride(axis))] {
      expect side.strata[2] == sample.strata.stratum(2, at)
    }
  }
}

test "whole paint gives the strain of an uncracked side, and 0 if all have cracked" {
  crumbling = [Habit { oil: 70, thickness: 20, wait: :no_time }, Habit { oil: 15, thickness: 15 }]
  sample = aged(swatch(crumbling), 300.0)
  film = sample.film
  var partly_cracked = 0, cut_off = 0
  for cell in 0..film.paint.size {
    if not film.lattice.is_inside(cell) { continue }
    sides = Axis.all.flat_map(axis => [(cell, axis), (cell - film.lattice.stride(axis), axis)])
    whole = sides.filter(((from, axis)) => film.joint(from, axis) == :whole)
    found = cut(sample, support.from_lattice(film.lattice.center(cell)), 0)
    if whole.is_empty() {
      expect found.strain == 0 and found.strength > 0
      cut_off += 1
      continue
    }

    figures = whole.map(((from, axis)) => (film.strain(from, axis), film.strength(from, axis)))
    expect figures.has((found.strain, found.strength))
    if whole.size < 6 { partly_cracked += 1 }
  }

  expect partly_cracked > 100 and cut_off > 10
}

fn distance_to(sample: Painting, seam: Seam, place: Vec2) -> F32 {
  (lattice, stride) = (sample.film.lattice, sample.film.lattice.stride(seam.axis))
  between = lattice.center(seam.cell).mix(lattice.center(seam.cell + stride), 0.5)
  (support.from_lattice(between) - place).length()
}

test "a click picks the nearest crack that's in reach, as a search of them all does" {
  (sample, reach) = (aged(swatch([rich, lean]), 1.0), F32(each(0.3, 3.0)))
  var found_count = 0
  for k in 0..900 {
    place = vec2(F32(k % 30) - 6.1, F32(k / 30) - 6.3)
    distances = sample.film.cracks.map(crack => distance_to(sample, crack.seam, place))
    nearest = distances.min() else never
    found = cut(sample, place, reach)
    expect (found.crack is not none) == (nearest < reach)
    if found.crack is none { continue }
    expect ((found.center - place).length() - nearest).abs() < 0.001
    found_count += 1
  }

  expect 20 < found_count < 800
}

test "a section can be cut anywhere, even off a bare canvas" {
  found = cut(swatch([]), vec2(each(-99.0, 5.0, 999.0), each(-99.0, 5.0, 999.0)), 3)
  expect found.crack is none and found.strain == 0
}

test "a probe keeps to its crack, even at an age when only others had opened" {
  young = aged(swatch([rich, lean]), 0.05)
  ancient = aged(young, 300.0)
  expect 10 < young.film.cracks.size < ancient.film.cracks.size - 10
  for number, crack in ancient.film.cracks {
    (cell, axis) = (crack.seam.cell, crack.seam.axis)
    var probe = Probe { place: across(ancient, crack.seam, cell).center, reach: 9 }
    found = probe.cut(ancient)
    earlier = probe.cut(young)
    expect earlier.center == found.center and probe.cut(ancient) == found
    if number < young.film.cracks.size {
      expect earlier.crack == found.crack and earlier.gap == young.film.gap(cell, axis)
      continue
    }

    expect earlier.crack is none and earlier.gap == 0
    expect earlier.strain == young.film.strain(cell, axis)
    expect earlier.strength == young.film.strength(cell, axis)
    expect earlier.described == column(young, ancient.diagnoses[number].cell)
  }
}
