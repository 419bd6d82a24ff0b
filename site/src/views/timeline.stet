// The painting's age, and the controls for time.
import icons { Icon }
import ../calendar
import ../gallery { Pace }
import ./notebook { Notebook }

pub view Timeline() {
  <div class="timeline">
    if not gallery.is_over {
      <button
        class="primary icon"
        aria-label={if gallery.is_paused { "Play" } else { "Pause" }}
        on.click={gallery.toggle_pause()}
      >
        <Icon name={if gallery.is_paused { icons.play } else { icons.pause }}/>
      </button>
    }
    <button
      class="icon"
      class.primary={gallery.is_over}
      aria-label="Start again"
      title="Start again"
      on.click={gallery.start_again()}
    >
      <Icon name={icons.rotate_ccw}/>
    </button>
    <strong class="age">{calendar.describe(calendar.day_of(gallery.survey.step))}</strong>
    <progress
      aria-label="Three centuries"
      max={calendar.last_step}
      value={gallery.survey.step}
    ></progress>
    <div class="segmented" role="group" aria-label="Pace">
      for pace in Pace.all {
        <button aria-pressed={gallery.pace == pace} on.click={gallery.set_pace(pace)}>
          {pace.label}
        </button>
      }
    </div>
    <Notebook/>
  </div>
}
