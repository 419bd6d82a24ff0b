// A finished picture as it ages. Each step moves the oil, works out what that does to each cell,
// and lets the film slide and split.
import ./calendar { Step }
import ./diagnosis { Diagnosis }
import ./drying
import ./film { Film, Paint, Seam, cracks_only_if_overstrained, keeps_cracks }
import ./lattice { Lattice }
import ./picture { Layer }
import ./splitting
import ./strata { Spell, Strata }
import ./wear { Core, Wear }

// `when_new` has the strata as they were at 0 days. Copies of a painting share it.
pub type Painting {
  pub readonly strata: Strata,
  pub readonly film: Film,
  pub readonly wear: List<Wear>,
  when_new: Frozen<Strata>,
  pub readonly diagnoses: List<Diagnosis> = [],
  pub readonly step: Step = 0,
}
  // All its parts are of the same cells.
  claim @strata.lattice == @film.lattice and @when_new.lattice == @film.lattice
  claim @wear.size == @film.lattice.size() and @film.paint.size == @wear.size
  // Pigment never moves.
  claim @strata.has_coats_of(@when_new.value)
  // There's one diagnosis for each crack, in the same order, and it blames a cell beside it.
  claim @diagnoses.size == @film.cracks.size
  claim every number, diagnosis in @diagnoses {
    spec seam = @film.cracks[number].seam
    diagnosis.cell == seam.cell or diagnosis.cell == seam.cell + @film.lattice.stride(seam.axis)
  }
  // Its layers are those that the cell had at 0 days.
  claim every diagnosis in @diagnoses { diagnosis.is_true_of(@when_new.value) }
  // Its cause suits how wet its soft layer was then.
  claim every diagnosis in @diagnoses { diagnosis.suits_wetness_in(@when_new.value) }
  // No crack in a picture's first ten years is put down to years of wasting away.
  claim every crack in @diagnoses {
    if crack.day < 3650.0 { crack.cause is not :old_age | :too_rich }
  }

// The painting at 0 days.
pub fn Painting.new(lattice: Lattice, layers: [Layer]) -> Painting {
  claim result.strata.oil.poured == layers.sum(layer => layer.oil_held(lattice))
  claim result.step == 0 and result.film.cracks.is_empty()
  claim identical(result.when_new.value, result.strata)

  // What the film begins with for each cell comes from that cell alone.
  claim every cell in 0..result.wear.size {
    spec fresh = Wear { lost: Core.of(result.strata, cell).lost }
    identical(
      result.state_of(cell),
      worn_alone((fresh, Paint {}), result.strata, cell, result.day()),
    )
  }

  strata = drying.lay_and_dry(lattice, layers)
  cores = List.filled_by(lattice.size(), cell => Core.of(strata, cell))
  var painting = Painting {
    strata,
    film: Film.new(lattice, cores.map(core => core.top > 0)),
    wear: cores.map(core => Wear { lost: core.lost }),
    when_new: Frozen.of(strata),
  }

  painting.wear_cells()
  painting
}

pub fn Painting.day(self) -> F64 { calendar.day_of(@step) }

// The oil changes far more slowly than strain travels, so its three jobs take turns.
pub fn Painting.advance(edit self) {
  claim @step == min(old @step + 1, calendar.last_step) and identical(@when_new, old @when_new)

  // Time adds no oil, and the air gives none back.
  claim @strata.oil.poured == old @strata.oil.poured and @strata.oil.air >= old @strata.oil.air

  // A crack never closes, and a new one opens only where the strain exceeds the strength.
  claim keeps_cracks(old @film, @film)
  claim cracks_only_if_overstrained(old @film, @film)

  // Each cell's wear, and what the film has for it, change only on their turn, and then come from
  // that cell alone.
  claim every cell in 0..@wear.size {
    spec was = (old self).state_of(cell)
    identical(
      @state_of(cell),
      if old @step % 3 == 2 { worn_alone(was, old @strata, cell, (old self).day()) } else { was },
    )
  }

  // A step in which nothing cracks leaves no side overstrained.
  claim if @step > old @step and @film.cracks.size == old @film.cracks.size {
    @film.bears_its_strain()
  }

  // A diagnosis is never changed. A new one is dated today, and blames the cell that has shrunk
  // more.
  claim every number, diagnosis in old @diagnoses { identical(@diagnoses[number], diagnosis) }
  claim every number in (old @diagnoses.size)..@diagnoses.size {
    spec (diagnosis, seam) = (@diagnoses[number], @film.cracks[number].seam)
    identical(diagnosis.day, calendar.day_of(@step))
      and identical(diagnosis.shrink, @wear[diagnosis.cell].shrink)
      and not (@wear[seam.cell].shrink > diagnosis.shrink)
      and not (@wear[seam.cell + @film.lattice.stride(seam.axis)].shrink > diagnosis.shrink)
  }

  if @step == calendar.last_step { return }
  round = @step / 3 * 3
  spell = Spell { days: calendar.day_of(round + 3) - calendar.day_of(round) }
  match @step % 3 {
    0 => @strata.seep(spell)
    1 => @strata.breathe(spell)
    else => @wear_cells()
  }

  @step += 1
  today = @day()
  for _ in 0..2 { @film.settle() }
  splitting.split(edit @film)
  for number in @diagnoses.size..@film.cracks.size {
    @diagnoses.push(diagnose(@film.cracks[number].seam, today, @when_new.value, @wear))
  }
}

// Of the two cells beside a crack, the one that has shrunk more is to blame.
fn diagnose(seam: Seam, day: F64, when_new: Strata, cells: [Wear]) -> Diagnosis {
  neighbor = seam.cell + when_new.lattice.stride(seam.axis)
  cell = if cells[neighbor].shrink > cells[seam.cell].shrink { neighbor } else { seam.cell }
  Diagnosis.of(day, when_new, cell, cells[cell])
}

fn Painting.wear_cells(edit self) {
  claim every cell in 0..@wear.size {
    identical(@state_of(cell), worn_alone((old self).state_of(cell), @strata, cell, @day()))
  }

  years = @day() / calendar.days_a_year
  for cell in 0..@wear.size {
    invariant every other in 0..@wear.size {
      spec was = (old @wear[other], old @film.paint[other])
      identical(
        (@wear[other], @film.paint[other]),
        if other < cell { worn_alone(was, @strata, other, @day()) } else { was },
      )
    }

    core = Core.of(@strata, cell)
    if core.top == 0 {
      @wear[cell].stain(@strata.pool(0, cell), years)
      continue
    }

    @wear[cell].follow(core, years)
    @film.set_paint(cell, @wear[cell].paint(core, years, wear.soundness(cell)))
  }
}

// ## No cell is worn by its neighbors

// A cell's wear, and the shrinking, grip and strength that the film has for it.
spec fn Painting.state_of(self, cell: Size) -> (Wear, Paint) { (@wear[cell], @film.paint[cell]) }

// What those become on their turn, from what they were and from the cell's own layers.
spec fn worn_alone(was: (Wear, Paint), strata: Strata, cell: Size, day: F64) -> (Wear, Paint) {
  (core, years) = (Core.of(strata, cell), day / calendar.days_a_year)
  var own = was.0
  if core.top == 0 {
    own.stain(strata.pool(0, cell), years)
    return (own, was.1)
  }

  own.follow(core, years)
  (own, own.paint(core, years, wear.soundness(cell)))
}

// Change anything you like in the other cells' layers. This one still wears just as much, and the
// film is given just the same for it.
pub proof fn neighbors_wear_nothing(
  was: (Wear, Paint),
  a: Strata,
  b: Strata,
  cell: Size,
  day: F64,
) {
  require cell < a.lost.size and cell < b.lost.size and a.lost[cell] == b.lost[cell]
  require every level in 0..=strata.top_level {
    identical(a.coat(level, cell), b.coat(level, cell))
      and a.pool(level, cell) == b.pool(level, cell)
  }

  claim identical(worn_alone(was, a, cell, day), worn_alone(was, b, cell, day))
}
