// The ways of looking at the painting.
import ../gallery
import ../survey { Lens }

pub view Lenses() {
  <section>
    <div class="segmented spread" role="group" aria-label="Show">
      for lens in Lens.all {
        <button aria-pressed={gallery.lens == lens} on.click={gallery.set_lens(lens)}>
          {lens.label}
        </button>
      }
    </div>
    <p class="hint legend">
      match gallery.lens {
        :lamp => "Drag the lamp to rake it with light. Scroll to zoom."
        :when_new => "The picture as it was on the day it was finished."
        :oil => {
          <span>"Hard"</span>
          <i class="oil-scale"></i>
          <span>"Wet. Brighter is more."</span>
        }
        :strain => {
          <span>"Slack"</span>
          <i class="strain-scale"></i>
          <span>"About to crack"</span>
        }
      }
    </p>
  </section>
}
