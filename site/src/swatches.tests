// Small, evenly painted swatches, for the tests of several modules.
import shading { vec2 }
import ./calendar
import ./lattice { Lattice }
import ./painting { Painting }
import ./paints { Pigment }
import ./picture { Dab, Habit, Layer }

pub const swatch_cells = Lattice { columns: 24, rows: 24 }
pub const middle_cell = 306

pub const lean = Habit { oil: 28, thickness: 35, wait: :half_year }
pub const medium = Habit { oil: 38, thickness: 50, wait: :half_year }
pub const rich = Habit { oil: 62, thickness: 120, wait: :day }

pub const wash = Dab { from: vec2(8, 8), to: vec2(8, 8), radius: 30, mixture: Pigment.ochre.pure() }

pub fn swatch(habits: [Habit]) -> Painting {
  Painting.new(swatch_cells, habits.map(habit => Layer { habit, dabs: [wash] }))
}

pub fn aged(take painting: Painting, years: F64) -> Painting {
  while painting.step < calendar.last_step and painting.day() < years * calendar.days_a_year {
    painting.advance()
  }

  painting
}
