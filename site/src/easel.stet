// The picture that's being worked on, and the painter's habits.
import ./habits { Manner }
import ./picture { Dab, Habit, Layer }
import ./subjects/estuary

pub table Mode | label: Str {
  paint        | "Paint"
  age          | "Age"
}

pub table Tier  | label: Str {
  underpainting | "Underpainting"
  body          | "Body"
  finish        | "Finish"
}

pub var mode = Mode.age
pub var tier = Tier.finish
pub var habits = Manner.hasty.habits()
pub var dabs: List<List<Dab>> = [estuary.underpainting(), estuary.body(), estuary.finish()]

// This goes up whenever the picture or the habits change.
pub var revision = 0

pub live manner = Manner.all.first_where(known => known.habits() == @habits)

// At the easel, the layers above the one in hand haven't been painted yet.
pub live layers_showing = if @mode == :paint { Int(@tier) + 1 } else { Tier.all.size }

pub fn layers() -> List<Layer> {
  Tier.all.map(each_tier => Layer { habit: @habits[Int(each_tier)], dabs: @dabs[Int(each_tier)] })
}

pub fn set_mode(chosen: Mode) { @mode = chosen }

pub fn set_tier(chosen: Tier) { @tier = chosen }

pub fn set_habit(of: Tier, habit: Habit) {
  @habits[Int(of)] = habit
  @revision += 1
}

pub fn imitate(chosen: Manner) {
  @habits = chosen.habits()
  @revision += 1
}
