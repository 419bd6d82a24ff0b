// A finished picture as it ages. Each step moves the oil, works out what that does to each cell,
// and lets the film slide and split.
import ./calendar { Step }
import ./diagnosis { Diagnosis }
import ./film { Film, Seam, cracks_only_if_overstrained, keeps_cracks }
import ./lattice { Lattice }
import ./picture { Layer }
import ./splitting
import ./strata { Strata }
import ./wear { Core, Wear }

// `painted` has the strata as they were on the first day. There's a diagnosis for each of the
// film's cracks, in the same order.
pub type Painting {
  pub readonly strata: Strata,
  pub readonly film: Film,
  pub readonly wear: List<Wear>,
  painted: Strata,
  pub readonly diagnoses: List<Diagnosis> = [],
  pub readonly step: Step = 0,
}
  // No crack in a picture's first ten years is put down to years of wasting away.
  claim every crack in @diagnoses {
    if crack.day < 3650.0 { crack.cause is not :old_age | :too_rich }
  }

// Lays the layers in order, and lets each dry for its time before the next one covers it.
pub fn Painting.new(lattice: Lattice, layers: [Layer]) -> Painting {
  claim result.strata.oil.poured == layers.sum(layer => layer.oil_held(lattice))

  var strata = Strata.new(lattice), days_owed = 0.0
  for index, layer in layers {
    if layer.dabs.is_empty() { continue }
    dry(edit strata, days_owed)
    for cell, found in layer.cover(lattice) {
      if found is some(dab) { layer.habit.lay(edit strata, index + 1, cell, dab) }
    }

    days_owed = layer.habit.wait.days
  }

  cores = List.filled_by(lattice.size(), cell => Core.of(strata, cell))
  var painting = Painting {
    strata,
    film: Film.new(lattice, cores.map(core => core.top > 0)),
    wear: cores.map(core => Wear { lost: core.lost }),
    painted: strata,
  }

  painting.wear_cells()
  painting
}

// Each wait is twice as long as the one before, since fresh paint changes fastest.
pub fn dry(edit strata: Strata, days: F64) {
  var passed = 0.0
  while passed < days {
    wait = min(max(passed, 0.5), days - passed)
    strata.wait(wait)
    passed += wait
  }
}

pub fn Painting.day(self) -> F64 { calendar.day_of(@step) }

// The oil changes far more slowly than strain travels, so its three jobs take turns.
pub fn Painting.advance(edit self) {
  // Time adds no oil, and the air gives none back.
  claim @strata.oil.poured == old @strata.oil.poured and @strata.oil.air >= old @strata.oil.air

  // A crack never closes, and a new one opens only where the strain exceeds the strength.
  claim keeps_cracks(old @film, @film)
  claim cracks_only_if_overstrained(old @film, @film)

  // A step in which nothing cracks leaves no side overstrained.
  claim if @step > old @step and @film.cracks.size == old @film.cracks.size {
    @film.bears_its_strain()
  }

  if @step == calendar.last_step { return }
  round = @step / 3 * 3
  days = calendar.day_of(round + 3) - calendar.day_of(round)
  match @step % 3 {
    0 => @strata.seep(days)
    1 => @strata.breathe(days)
    else => @wear_cells()
  }

  @step += 1
  for _ in 0..2 { @film.settle() }
  splitting.split(edit @film)
  for number in @diagnoses.size..@film.cracks.size {
    diagnosis = @diagnose(@film.cracks[number].seam)
    @diagnoses.push(diagnosis)
  }
}

// Of the two cells beside a crack, the one that has shrunk more is to blame.
fn Painting.diagnose(self, seam: Seam) -> Diagnosis {
  neighbor = seam.cell + @film.lattice.stride(seam.axis)
  cell = if @wear[neighbor].shrink > @wear[seam.cell].shrink { neighbor } else { seam.cell }
  Diagnosis.of(@day(), @painted, cell, @wear[cell])
}

fn Painting.wear_cells(edit self) {
  years = @day() / calendar.days_a_year
  for cell in 0..@wear.size {
    core = Core.of(@strata, cell)
    if core.top == 0 {
      @wear[cell].stain(@strata.pool(0, cell), years)
      continue
    }

    @wear[cell].follow(core, years)
    @film.set_paint(cell, @wear[cell].paint(core, years, wear.soundness(cell)))
  }
}
