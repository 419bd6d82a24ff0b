// The painting's age, and the controls for time.
import icons { Icon }
import ../calendar { Step }
import ../gallery { Pace }
import ../halves { Half }
import ./notebook { Notebook }

pub view Timeline() {
  // The thumb is where she last put it, so that each arrow key counts from there.
  live thumb: Step = gallery.wanted else gallery.step

  <div class="timeline">
    <input
      type="range"
      class="centuries"
      aria-label="Three centuries"
      aria-valuetext={calendar.describe_step(@thumb)}
      min="0"
      max={calendar.last_step}
      value={@thumb}
      on.input={gallery.go_to(value)}
    />
    if not gallery.is_over {
      <button
        class="primary icon"
        aria-label={if gallery.is_paused { "Play" } else { "Pause" }}
        on.click={gallery.toggle_pause()}
      >
        <Icon name={if gallery.is_paused { icons.play } else { icons.pause }}/>
      </button>
    }
    <button
      class="icon"
      class.primary={gallery.is_over}
      aria-label="Start again"
      title="Start again"
      on.click={gallery.start_again()}
    >
      <Icon name={icons.rotate_ccw}/>
    </button>
    <strong class="age">{calendar.describe_step(gallery.step)}</strong>
    <YearBox/>
    <div class="segmented" role="group" aria-label="Pace">
      for pace in Pace.all {
        <button aria-pressed={gallery.pace == pace} on.click={gallery.set_pace(pace)}>
          {pace.label}
        </button>
      }
    </div>
    <Notebook/>
    <p class="progress" role="status">
      if gallery.wanted is some(step) {
        <span>"Getting to {calendar.describe_step(step)}…"</span>
      } else if gallery.is_traveling and gallery.rival is some(rival) {
        <span>
          "Bringing {Half.right.painter(rival)} to {calendar.describe_step(gallery.step)}…"
        </span>
      }
    </p>
  </div>
}

view YearBox() {
  var typed = ""
  var is_refused = false

  fn go() {
    year = calendar.read_year(@typed)
    @is_refused = year is none
    if year is some(whole) { gallery.go_to(calendar.step_at(whole)) }
  }

  <form class="year" on.submit={go()}>
    <label>
      "Go to year"
      <input
        inputmode="numeric"
        autocomplete="off"
        aria-invalid={@is_refused}
        value={edit @typed}
        on.input={@is_refused = false}
      />
    </label>
    <button>"Go"</button>
    if @is_refused { <p role="alert">"Type a whole number from 0 to 300."</p> }
  </form>
}
