// The passing of time, and the latest news of the painting.
import shading { Vec2, vec2 }
import ./calendar
import ./easel
import ./engine { Specimen }
import ./notes { Notes }
import ./section { Probe, Section }
import ./survey { Lens, Survey }

pub table Pace | label: Str | steps_a_second: F64 {
  slow         | "Slow"     | 8.0
  steady       | "Steady"   | 24.0
  fast         | "Fast"     | 120.0
}

// A slow computer ages the painting more slowly, and doesn't stall.
const most_steps_a_frame = 3.0

pub var pace = Pace.steady
pub var lens = Lens.lamp
pub var is_paused = false
var restarts = 0

pub var survey = Survey {}
pub var undercoats: List<u32> = []

// This goes up with each survey, so that the stage can tell when to look again.
pub var survey_count = 0

// The cross-section begins in a passage that soon cracks.
var probe = Probe { place: vec2(148, 23), reach: 3 }
var is_probe_new = false
pub var section: Section? = none

pub var notes = Notes()

pub live is_over = @survey.step == calendar.last_step
live is_running = easel.mode == :age and not @is_paused and not @is_over

pub fn set_pace(chosen: Pace) { @pace = chosen }

pub fn set_lens(chosen: Lens) { @lens = chosen }

pub fn toggle_pause() { @is_paused = not @is_paused }

pub fn start_again() { @restarts += 1 }

pub fn inspect(place: Vec2, reach: F32) {
  @probe = Probe { place, reach }
  @is_probe_new = true
}

task age {
  restart on @restarts, easel.revision

  // Time stands still at the easel, and a picture that's changed there starts from its first day.
  while easel.mode == :paint { _ = await Window.next_frame() }
  var specimen = engine.begin(easel.current_work().layers())
  @is_paused = false
  @probe.found = none
  @undercoats = engine.undercoats(specimen)
  publish(specimen)

  var last_frame = await Window.next_frame(), steps_due = 0.0
  loop {
    now = await Window.next_frame()
    seconds = if @is_running { (now - last_frame) / 1000.0 } else { 0.0 }
    last_frame = now
    steps_due = min(steps_due + seconds * @pace.steps_a_second, most_steps_a_frame)
    steps = steps_due.to_int_clamped(0, calendar.last_step)
    steps_due -= F64(steps)
    for _ in 0..steps { engine.advance(edit specimen) }
    if steps > 0 or @is_probe_new or @survey.lens != @lens { publish(specimen) }
  }
}

fn publish(specimen: Specimen) {
  @survey = engine.examine(specimen, @lens)
  @survey_count += 1
  cut_section(specimen)
  if @is_over { @notes.add(easel.current_work(), engine.sum_up(specimen)) }
}

fn cut_section(specimen: Specimen) {
  (found, moved) = engine.cut(specimen, @probe)
  (@section, @probe) = (found, moved)
  @is_probe_new = false
}
