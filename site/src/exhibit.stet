// Her painting, and perhaps the same picture by other habits beside it, at one age.
import ./calendar { Step }
import ./findings { Findings }
import ./history { History }
import ./lattice { Lattice }
import ./painting { Painting }
import ./picture { Dab, Habit }
import ./section { Probe, Section }
import ./survey { Lens, Survey }

data Side { habits: [Habit; 3], history: History, probe: Probe }

// The age is that of `left`. A `right` that has just come isn't shown until it has caught up.
pub type Exhibit { lattice: Lattice, dabs: List<List<Dab>>, left: Side, right: Side? = none }
  // Each side began as this picture, painted with its own habits.
  claim @left.is_painted_from(@lattice, @dabs)
  claim if @right is some(right) { right.is_painted_from(@lattice, @dabs) }

fn paint(lattice: Lattice, dabs: [List<Dab>], habits: [Habit; 3]) -> Painting {
  Painting.new(lattice, picture.layers(dabs, habits))
}

spec fn Side.is_painted_from(self, lattice: Lattice, dabs: [List<Dab>]) -> Bool {
  identical(@history.fresh(), paint(lattice, dabs, @habits))
}

pub fn Exhibit.new(
  lattice: Lattice,
  take dabs: List<List<Dab>>,
  habits: [Habit; 3],
  probe: Probe,
) -> Exhibit {
  claim result.step() == 0 and result.left.habits == habits and result.right is none
  claim result.lattice == lattice and identical(result.dabs, dabs)

  left = Side { habits, history: History.new(paint(lattice, dabs, habits)), probe }
  Exhibit { lattice, dabs, left }
}

pub fn Exhibit.step(self) -> Step { @left.history.present.step }

pub fn Exhibit.compare_with(edit self, rival: [Habit; 3]?) {
  claim identical(self, Exhibit { ..old self, right: @right }) and @right?.habits == rival

  if @right?.habits == rival { return }

  // The last one's memory is freed before the next one needs it.
  @right = none
  habits = rival else return
  history = History.new(paint(@lattice, @dabs, habits))
  @right = Side { habits, history, probe: Probe { ..@left.probe, found: none } }
}

pub fn Exhibit.inspect(edit self, probe: Probe) {
  @left.probe = probe
  if edit @right is some(right) { right.probe = probe }
}

// ## Time

pub fn Exhibit.advance(edit self) {
  claim @step() == min(old @step() + 1, calendar.last_step)
  claim if (old self).is_level() { @is_level() }

  @left.history.advance()
  if edit @right is some(right) { right.history.advance() }
}

spec fn Exhibit.is_level(self) -> Bool {
  if @right is some(right) { right.history.present.step == @step() } else { true }
}

// Ages each side by up to `most_steps` toward a step, and returns whether they're there. Neither
// is shown at that age until both can be.
pub fn Exhibit.travel(edit self, step: Step, most_steps: Size) -> Bool {
  claim @step() == if result { step } else { old @step() }
  claim if result or (old self).is_level() { @is_level() }

  @left.history.approach(step, most_steps)
  if edit @right is some(right) {
    right.history.approach(step, most_steps)
    if not right.history.is_ready_for(step) or not @left.history.is_ready_for(step) { return false }
    right.history.arrive(step)
  }

  if not @left.history.is_ready_for(step) { return false }
  @left.history.arrive(step)
  true
}

// ## What the page is told

// These are the same on both sides, since habits don't change which pigment is where.
pub fn Exhibit.undercoats(self) -> List<u32> { survey.undercoats(@left.history.present) }

// `findings` are only worked out for a comparison, or for the notebook.
pub data Report { habits: [Habit; 3], survey: Survey, section: Section, findings: Findings? }

pub data Reports { left: Report, right: Report? }

pub fn Exhibit.report(edit self, lens: Lens) -> Reports {
  spec was = old self
  claim result.left.is_of(was.aged_alone(was.left.habits), lens, was.left.probe)
  claim result.left.habits == was.left.habits
  claim (result.right is not none) == (was.right is not none and was.is_level())
  claim if result.right is some(report) and was.right is some(right) {
    spec probe = if right.habits == was.left.habits { was.left.probe } else { right.probe }
    report.habits == right.habits and report.is_of(was.aged_alone(right.habits), lens, probe)
  }

  step = @step()
  if edit @right is some(right) and right.history.present.step == step {
    // Twins are cut through the same crack, even if one came too late to find it for itself.
    if right.habits == @left.habits { right.probe = @left.probe }
    return Reports { left: @left.report(lens, true), right: right.report(lens, true) }
  }

  Reports { left: @left.report(lens, step == calendar.last_step), right: none }
}

fn Side.report(edit self, lens: Lens, has_findings: Bool) -> Report {
  painting = @history.present
  Report {
    habits: @habits,
    survey: Survey.of(painting, lens),
    section: @probe.cut(painting),
    findings: if has_findings { Findings.of(painting) } else { none },
  }
}

// The picture by these habits, aged by itself from 0 days straight to the age that's shown.
spec fn Exhibit.aged_alone(self, habits: [Habit; 3]) -> Painting {
  history.aged_alone(paint(@lattice, @dabs, habits), @step())
}

// Whether every part of it is about this one painting.
spec fn Report.is_of(self, painting: Painting, lens: Lens, probe: Probe) -> Bool {
  var moving = probe
  section = moving.cut(painting)
  identical(@survey, Survey.of(painting, lens))
    and identical(@section, section)
    and if @findings is some(findings) { identical(findings, Findings.of(painting)) } else { true }
}
