// What happens before 0 days: each layer is laid, and has its wait before the next one covers it.
import ./lattice { Lattice }
import ./picture { Dab, Layer }
import ./strata { Spell, Strata, Tier }

// A layer's wait passes just where a later one will cover it, and time stands still elsewhere. So
// at every place the top layer is fresh at 0 days.
pub fn lay_and_dry(lattice: Lattice, layers: [Layer]) -> Strata {
  claim result.oil.poured == layers.sum(layer => layer.oil_held(lattice))

  covers = layers.map(layer => layer.cover(lattice))

  // Bare canvas keeps time with the nearest paint, whose oil wicks into it.
  nearest_paint = lattice.nearest(cell => has_paint(covers, cell))
  var strata = Strata.new(lattice)
  for index, layer in layers {
    for cell, found in covers[index] {
      if found is some(dab) { layer.habit.lay(edit strata, Tier.all[index], cell, dab) }
    }

    only_in = nearest_paint.map(cell => gets_covered(covers[index..], cell))
    dry(edit strata, Spell { days: layer.habit.wait.days, only_in })
  }

  strata
}

fn has_paint(covers: [List<Dab?>], cell: Size) -> Bool {
  covers.any(cover => cover[cell] is not none)
}

// Whether the first of these layers has paint in a cell, and so does one of those over it.
fn gets_covered(covers: [List<Dab?>], cell: Size) -> Bool {
  has_paint(covers[..1], cell) and has_paint(covers[1..], cell)
}

// A wait passes in slices that double in length, since fresh paint changes fastest.
pub fn dry(edit strata: Strata, wait: Spell) {
  var passed = 0.0
  while passed < wait.days {
    slice = Spell { ..wait, days: min(max(passed, 0.5), wait.days - passed) }
    strata.age(slice)
    passed += slice.days
  }
}
