// The passing of time, and the latest news of her painting and any that it's compared with.
import shading { Vec2, vec2 }
import ./calendar { Step }
import ./easel { Work }
import ./engine { Specimen }
import ./exhibit { Report, Reports }
import ./notes { Notes }
import ./picture { Habit }
import ./section { Probe }
import ./survey { Lens }

pub table Pace | label: Str | steps_a_second: F64 {
  slow         | "Slow"     | 8.0
  steady       | "Steady"   | 24.0
  fast         | "Fast"     | 120.0
}

// A slow computer ages the painting more slowly, and doesn't stall.
const most_steps_a_frame = 3.0

// On the way to another age, the page gets a turn after this many steps.
const steps_a_turn = 3

pub var pace = Pace.steady
pub var lens = Lens.lamp
pub var is_paused = false

// The habits that hers are compared with.
pub var rival: [Habit; 3]? = none

// The age that she last asked for, until it's shown.
pub var wanted: Step? = none

// All that the page shows of the paintings comes from here, so it's all of one age.
pub var shown: Reports? = none
pub var undercoats: List<u32> = []

// Whether the picture or her habits have changed since those were begun.
var is_outdated = false

// These go up with each new painting and each report, so that the stage can tell when to look
// again.
pub var painting_count = 0
pub var report_count = 0

// The cross-section begins in a passage that soon cracks.
var probe = Probe { place: vec2(148, 23), reach: 3 }
var is_probe_new = false

pub var notes = Notes()

pub live step: Step = @shown?.left.survey.step else 0
pub live inspected = @probe.place
pub live is_over = @step == calendar.last_step
pub live is_traveling = @wanted is not none or @shown?.right?.habits != @rival

live is_running =
  easel.mode == :age and not @is_paused and not @is_over and not @is_traveling and not @is_outdated

live is_stale = @is_probe_new or @shown?.left.survey.lens != @lens

pub fn set_pace(chosen: Pace) { @pace = chosen }

pub fn set_lens(chosen: Lens) { @lens = chosen }

pub fn compare_with(chosen: [Habit; 3]?) { @rival = chosen }

pub fn toggle_pause() { @is_paused = not @is_paused }

pub fn go_to(chosen: Step) { (@wanted, @is_paused) = (chosen, true) }

// The cross-section lets go of its crack, and waits for the first that opens in reach.
pub fn start_again() { (@wanted, @is_paused, @is_probe_new) = (0, false, true) }

pub fn inspect(place: Vec2, reach: F32) {
  @probe = Probe { place, reach }
  @is_probe_new = true
}

task follow_easel {
  restart on easel.all_changes

  (@is_outdated, @wanted, @is_paused) = (true, none, false)
}

task age {
  var specimen = engine.begin(easel.picture.dabs, easel.habits, @probe)
  hang(edit specimen)
  loop {
    // Time stands still at the easel, and a picture that's changed there starts from its first day.
    await until easel.mode == :age and (@is_outdated or @is_traveling or @is_running or @is_stale)
    if @is_outdated {
      engine.begin_again(edit specimen, easel.picture.dabs, easel.habits, @probe)
      hang(edit specimen)
    } else if @is_traveling {
      await travel(edit specimen)
    } else if @is_running {
      await play(edit specimen)
    } else {
      publish(edit specimen)
    }
  }
}

// Shows a new painting, beside any rival.
fn hang(edit specimen: Specimen) {
  engine.compare_with(edit specimen, @rival)
  @undercoats = engine.undercoats(specimen)
  @painting_count += 1
  @is_outdated = false
  publish(edit specimen)
}

fn play(edit specimen: Specimen) {
  var last_frame = await next_running_frame() else return
  var steps_due = 0.0
  loop {
    now = await next_running_frame() else return
    seconds = (now - last_frame) / 1000.0
    last_frame = now
    steps_due = min(steps_due + seconds * @pace.steps_a_second, most_steps_a_frame)
    steps = steps_due.to_int_clamped(0, calendar.last_step)
    steps_due -= F64(steps)
    for _ in 0..steps { engine.advance(edit specimen) }
    if steps > 0 or @is_stale { publish(edit specimen) }
  }
}

// The next frame's time, or none as soon as time stops running.
fn next_running_frame() -> F64? {
  now = await race(
    () => some(await Window.next_frame()),
    () => {
      await until not @is_running
      none
    },
  )

  if @is_running { now } else { none }
}

// Goes a little of the way to the age that she wants, or brings a new rival toward the one that's
// shown. It doesn't wait for frames, since a slow GPU would hold it up.
fn travel(edit specimen: Specimen) {
  engine.compare_with(edit specimen, @rival)
  has_arrived = engine.travel(edit specimen, @wanted else @step, steps_a_turn)
  if has_arrived { @wanted = none }
  if has_arrived or @is_stale or is_rival_gone() { publish(edit specimen) }
  if not has_arrived { await sleep(1ms) }
}

fn is_rival_gone() -> Bool { @shown?.right is some(right) and right.habits != @rival }

fn publish(edit specimen: Specimen) {
  if @is_probe_new { engine.inspect(edit specimen, @probe) }
  @is_probe_new = false
  reports = engine.report(edit specimen, @lens)
  @shown = reports
  @report_count += 1
  if not @is_over { return }
  take_note(reports.left)
  if reports.right is some(right) { take_note(right) }
}

fn take_note(report: Report) {
  findings = report.findings else panic("a report at 300 years has findings")
  @notes.add(Work { picture: easel.picture, habits: report.habits }, findings)
}
