// The picture that's being worked on, and the painter's habits.
import shading { Vec2 }
import extra/undo as versions
import ./brush { Brush, Stroke }
import ./habits { Manner }
import ./picture { Dab, Habit, Layer }
import ./subjects/estuary

pub table Mode | label: Str {
  paint        | "Paint"
  age          | "Age"
}

pub table Tier  | label: Str {
  underpainting | "Underpainting"
  body          | "Body"
  finish        | "Finish"
}

pub var mode = Mode.age
pub var tier = Tier.finish
pub var habits = Manner.hasty.habits()
pub var dabs: List<List<Dab>> = [estuary.underpainting(), estuary.body(), estuary.finish()]

pub var brush = Brush {}
var stroke: Stroke? = none
var history = versions.History<List<List<Dab>>>.new(max_steps: 40)

// The first goes up whenever the picture or the habits change. The second does too, unless the
// change only adds dabs to the layer in hand.
pub var revision = 0
pub var repaints = 0

pub live is_painting = @stroke is not none
pub live can_undo = @history.can_undo()
pub live dabs_in_hand = @dabs[Int(@tier)].size
pub live manner = Manner.all.first_where(known => known.habits() == @habits)

// At the easel, the layers above the one in hand haven't been painted yet.
pub live layers_showing = if @mode == :paint { Int(@tier) + 1 } else { Tier.all.size }

pub fn layers() -> List<Layer> {
  Tier.all.map(each_tier => Layer { habit: @habits[Int(each_tier)], dabs: @dabs[Int(each_tier)] })
}

pub fn set_mode(chosen: Mode) { @mode = chosen }

pub fn set_tier(chosen: Tier) { @tier = chosen }

pub fn set_habit(of: Tier, habit: Habit) {
  @habits[Int(of)] = habit
  note_repaint()
}

pub fn imitate(chosen: Manner) {
  @habits = chosen.habits()
  note_repaint()
}

fn note_repaint() {
  @revision += 1
  @repaints += 1
}

// ## Painting

pub fn set_brush(chosen: Brush) { @brush = chosen }

pub fn touch_brush(at: Vec2) {
  @history.record(@dabs)
  begun = Stroke.new(@brush, at, @dabs_in_hand)
  add(begun.latest)
  @stroke = begun
}

pub fn drag_brush(at: Vec2) {
  var going = @stroke else return
  dab = going.reach(at) else return
  add(dab)
  @stroke = going
}

pub fn lift_brush() { @stroke = none }

fn add(dab: Dab) {
  @dabs[Int(@tier)].push(dab)
  @revision += 1
}

pub fn scrape() {
  @history.record(@dabs)
  @dabs[Int(@tier)].clear()
  note_repaint()
}

pub fn undo() {
  if @history.undo(edit @dabs) { note_repaint() }
}
