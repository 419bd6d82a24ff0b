// The passing of time, and the latest news of the painting.
import ./calendar
import ./easel
import ./engine
import ./survey { Survey }

const steps_a_second = 24.0

// A slow computer ages the painting more slowly, and doesn't stall.
const most_steps_a_frame = 3.0

pub var survey = Survey {}
pub var undercoats: List<u32> = []

// This goes up with each survey, so that the stage can tell when to look again.
pub var survey_count = 0

task age {
  var specimen = engine.begin(easel.layers)
  @undercoats = engine.undercoats(specimen)
  publish(engine.examine(specimen))

  var last_frame = await Window.next_frame(), steps_due = 0.0
  while @survey.step < calendar.last_step {
    now = await Window.next_frame()
    steps_due = min(steps_due + (now - last_frame) / 1000.0 * steps_a_second, most_steps_a_frame)
    last_frame = now
    if steps_due < 1.0 { continue }
    while steps_due >= 1.0 {
      engine.advance(edit specimen)
      steps_due -= 1.0
    }

    publish(engine.examine(specimen))
  }
}

fn publish(take latest: Survey) {
  @survey = latest
  @survey_count += 1
}
