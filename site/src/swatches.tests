// Small paintings, for the tests of several modules.
import shading { vec2 }
import ./calendar
import ./film { Seam }
import ./habits { Manner }
import ./lattice { Lattice }
import ./painting { Painting }
import ./paints { Pigment }
import ./picture { Dab, Habit, Layer }
import ./section { Section }
import ./subjects/catalog { Subject }
import ./support

pub const swatch_cells = Lattice { columns: 24, rows: 24 }
pub const middle_cell = 306

pub const lean = Habit { oil: 28, thickness: 35, wait: :half_year }
pub const medium = Habit { oil: 38, thickness: 50, wait: :half_year }
pub const rich = Habit { oil: 62, thickness: 120, wait: :day }

pub const wash = Dab { from: vec2(8, 8), to: vec2(8, 8), radius: 30, mixture: Pigment.ochre.pure() }

pub fn swatch(habits: [Habit]) -> Painting {
  Painting.new(swatch_cells, habits.map(habit => Layer { habit, dabs: [wash] }))
}

// A ready picture at its full size.
pub fn painted(subject: Subject, manner: Manner) -> Painting {
  (dabs, chosen) = (subject.paint(), manner.habits())
  Painting.new(support.cells, List.filled_by(3, k => Layer { habit: chosen[k], dabs: dabs[k] }))
}

pub fn aged(take painting: Painting, years: F64) -> Painting {
  while painting.step < calendar.last_step and painting.day() < years * calendar.days_a_year {
    painting.advance()
  }

  painting
}

pub fn click_crack(painting: Painting, seam: Seam) -> Section {
  middle = painting.film.lattice.center(seam.cell) + seam.axis.direction() / 2
  section.cut(painting, support.from_lattice(middle), 0.1)
}

// ## Patchy paintings, for tests that draw their cases

const patchy_cells = Lattice { columns: 10, rows: 10 }
type Cell = Int where 0 <= it < 105
type Millimeters = Int where 0 <= it <= 9

// A round dab. One with no radius paints a single cell.
pub data Blot { middle: Cell, radius: Millimeters, pigment: Pigment }
pub data Patches { habit: Habit, blots: [Blot; 2], is_skipped: Bool }

pub fn patchy(layers: [Patches; 3]) -> Painting {
  Painting.new(patchy_cells, layers.map(layer => Layer {
    habit: layer.habit,
    dabs: if layer.is_skipped { [] } else { layer.blots.map(dab_of) },
  }))
}

fn dab_of(blot: Blot) -> Dab {
  at = support.from_lattice(patchy_cells.center(blot.middle))
  Dab { from: at, to: at, radius: F32(blot.radius) + 0.1, mixture: blot.pigment.pure() }
}
