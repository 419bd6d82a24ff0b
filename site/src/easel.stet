// The picture that's being worked on, and the painter's habits.
import shading { Vec2 }
import extra/undo as versions
import ./brush { Brush, Stroke }
import ./engine
import ./habits { Manner }
import ./picture { Dab, Habit }
import ./strata { Tier }
import ./subjects/catalog { Subject }

pub table Mode | label: Str {
  paint        | "Paint"
  age          | "Age"
}

// `dabs` has a list for each layer. They began as those of `subject`.
pub data Picture { subject: Subject, dabs: List<List<Dab>> }

fn Picture.of(subject: Subject) -> Picture { Picture { subject, dabs: engine.paint(subject) } }

// All that a painting is made from, and all that Undo brings back.
pub data Work { picture: Picture, habits: [Habit; 3] }

pub var mode = Mode.age
pub var tier = Tier.finish
pub var habits = Manner.hasty.habits()
pub var picture = Picture.of(:estuary)

// Whether she has done more than choose among the ready pictures and painters.
pub var has_own_work = false

pub var brush = Brush {}
var stroke: Stroke? = none

// A stroke may begin on the wall, and changes nothing until it reaches the picture.
var has_stroke_landed = false

var history = versions.History<Work>.new(max_steps: 1000)

// A slider sends many changes, so those in a row to one layer's habit are one step, until she
// leaves the easel.
var tier_being_set: Tier? = none

// Each ready picture is painted once, so that the steps in the history can share its dabs.
var ready_pictures = Map<Subject, Picture>()

// These count the changes to the picture and the habits. A new dab can be drawn over what's there,
// but any other change means painting it all again.
pub var all_changes = 0
pub var changes_except_dabs = 0

pub live is_painting = @stroke is not none
pub live can_undo = @history.can_undo()
pub live can_redo = @history.can_redo()
pub live dabs_in_hand = @picture.dabs[Int(@tier)].size
pub live manner = Manner.of(@habits)

// At the easel, the layers above the one in hand haven't been painted yet.
pub live top_showing = if @mode == :paint { @tier } else { Tier.finish }

fn current_work() -> Work { Work { picture: @picture, habits: @habits } }

pub fn set_mode(chosen: Mode) { (@mode, @tier_being_set) = (chosen, none) }

pub fn set_tier(chosen: Tier) { @tier = chosen }

pub fn set_habit(of: Tier, habit: Habit) {
  if habit == @habits[Int(of)] { return }
  if @tier_being_set != of { begin_step() }
  (@tier_being_set, @has_own_work) = (of, true)
  @habits[Int(of)] = habit
  count_change()
}

pub fn imitate(chosen: Manner) {
  if @manner != chosen { begin_step() }
  @habits = chosen.habits()
  count_change()
}

fn count_change() {
  @all_changes += 1
  @changes_except_dabs += 1
}

// ## Painting

// A blank canvas has nothing to age, so it goes straight to the easel.
pub fn begin(subject: Subject) {
  ready = @ready_pictures.get(subject) else Picture.of(subject)
  @ready_pictures[subject] = ready
  if @picture != ready { begin_step() }
  @picture = ready
  if subject == :blank { (@mode, @tier) = (:paint, :underpainting) }
  count_change()
}

pub fn set_brush(chosen: Brush) { @brush = chosen }

pub fn touch_brush(at: Vec2) {
  @has_stroke_landed = false
  begun = Stroke.new(@brush, at, @dabs_in_hand)
  add(begun.latest)
  @stroke = begun
}

pub fn drag_brush(at: Vec2) {
  var going = @stroke else return
  dab = going.reach(at) else return
  add(dab)
  @stroke = going
}

pub fn lift_brush() { @stroke = none }

fn add(dab: Dab) {
  if not dab.is_showing() { return }
  if not @has_stroke_landed { begin_step() }
  (@has_stroke_landed, @has_own_work) = (true, true)
  @picture.dabs[Int(@tier)].push(dab)
  @all_changes += 1
}

pub fn scrape() {
  begin_step()
  @picture.dabs[Int(@tier)].clear()
  @has_own_work = true
  count_change()
}

// ## Undo

// Call this before any change to the picture or the habits.
fn begin_step() {
  @history.record(current_work())
  @tier_being_set = none
}

pub fn undo() {
  var work = current_work()
  if @history.undo(edit work) { restore(work) }
}

pub fn redo() {
  var work = current_work()
  if @history.redo(edit work) { restore(work) }
}

fn restore(work: Work) {
  (@picture, @habits, @tier_being_set) = (work.picture, work.habits, none)
  lift_brush()
  count_change()
}
