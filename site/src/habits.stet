// Some painters to imitate, and a forecast of what a habit will do.
import ./drying
import ./lattice { Lattice }
import ./percent
import ./picture { Habit, Microns, Richness, Wait }
import ./strata { Coat, Spell, Strata, Tier, hardness, micron }

pub table Manner | label: Str | summary: Str {
  careful        | "Careful"  | "Fat over lean, with half a year between the layers."
  hasty          | "Hasty"    | "A lean finish on a rich layer that has had only a week."
  reckless       | "Reckless" | "Thick, rich layers a day apart, under a lean finish."
  oily           | "Oily"     | "Every layer is thick, and swimming in oil."
  stingy         | "Stingy"   | "Thin paint with barely enough oil to bind it."
}

// One for each layer, from the bottom up.
pub table Manner.habits(self) -> [Habit; 3] {
  :careful  => [habit(24, 25, :half_year), habit(35, 55, :half_year), habit(44, 35)]
  :hasty    => [habit(25, 25, :month), habit(55, 90, :week), habit(28, 50)]
  :reckless => [habit(45, 50, :day), habit(58, 110, :day), habit(26, 70)]
  :oily     => [habit(50, 50, :month), habit(65, 130, :month), habit(68, 110)]
  :stingy   => [habit(17, 20, :month), habit(16, 25, :month), habit(18, 20)]
}

// The painter who has just these habits, if any does.
pub fn Manner.of(chosen: [Habit; 3]) -> Manner? {
  Manner.all.first_where(known => known.habits() == chosen)
}

// Each layer's oil, depth and wait, from the bottom up. Nothing covers the finish, so it has no
// wait.
pub fn describe(chosen: [Habit; 3]) -> Text {
  [under, body, finish] = chosen
  covered = [under, body].map(layer => {
    wait = if layer.wait == :no_time { "no wait" } else { layer.wait.label.lower_ascii() }
    "{layer.oil}%, {layer.thickness} µm and {wait}"
  })

  "{covered.join("; ")}; {finish.oil}% and {finish.thickness} µm"
}

expect describe([habit(15, 20, :no_time), habit(55, 90, :half_year), habit(28, 50)])
  == "15%, 20 µm and no wait; 55%, 90 µm and half a year; 28% and 50 µm"

fn habit(oil: Richness, thickness: Microns, wait: Wait = :month) -> Habit {
  Habit { oil, thickness, wait }
}

pub table richness_word(oil: Richness) -> Str {
  15..=21 => "starved"
  22..=34 => "lean"
  35..=47 => "medium"
  else    => "rich"
}

// How many percent of a layer's oil is still wet when its time is up. This ages a single cell of an
// ordinary pigment, so slower ones will be wetter.
pub fn wetness_when_covered(chosen: Habit) -> Int {
  lattice = Lattice { columns: 3, rows: 3 }
  (tier, only_cell) = (Tier.underpainting, 5)
  var sample = Strata.new(lattice)
  oil = chosen.thickness * micron * chosen.oil / 100
  sample.lay(tier, only_cell, Coat { pigment: chosen.thickness * micron - oil }, oil)
  drying.dry(edit sample, Spell { days: chosen.wait.days })
  percent.round(1.0 - hardness(sample.pool(tier.level, only_cell)))
}
