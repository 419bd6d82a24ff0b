// The pigments and the brush.
import ../brush { Brush }
import ../easel
import ../paints { Pigment }

pub view Palette() {
  live brush = easel.brush

  <section>
    <h2>
      "Brush"
      <small class="pigment">
        "{@brush.pigment.label}, {drying_words(@brush.mixture().drying)}"
      </small>
    </h2>
    <div class="pigments" role="group" aria-label="Pigment">
      for pigment in Pigment.all {
        <button
          class="plain"
          aria-label={pigment.label}
          title={pigment.label}
          aria-pressed={@brush.pigment == pigment}
          style.background-color={pigment.css}
          on.click={easel.set_brush(Brush { ..@brush, pigment })}
        ></button>
      }
    </div>
    <div class="setting">
      <span>"White"</span>
      <input
        type="range"
        aria-label="White"
        min="0"
        max="90"
        step="5"
        value={@brush.white}
        on.input={easel.set_brush(Brush { ..@brush, white: value })}
      />
      <output>"{@brush.white}% mixed in"</output>
    </div>
    <div class="setting">
      <span>"Width"</span>
      <input
        type="range"
        aria-label="Width"
        min="2"
        max="40"
        value={@brush.width}
        on.input={easel.set_brush(Brush { ..@brush, width: value })}
      />
      <output>"{@brush.width} mm"</output>
    </div>
  </section>
}

fn drying_words(drying: F32) -> Str {
  if drying < 0.15 { return "hardly dries" }
  if drying < 0.7 { return "dries slowly" }
  if drying < 1.4 { "dries steadily" } else { "dries fast" }
}

pub view EaselBar() {
  <div class="timeline">
    <button disabled={not easel.can_undo} on.click={easel.undo()}>"Undo"</button>
    <button disabled={not easel.can_redo} on.click={easel.redo()}>"Redo"</button>
    <button disabled={easel.dabs_in_hand == 0} on.click={easel.scrape()}>
      "Scrape this layer"
    </button>
    <p class="hint">
      "You're painting the {easel.tier.label.lower_ascii()}. Any layers above it are hidden."
    </p>
    <button class="primary" on.click={easel.set_mode(:age)}>"Age it 300 years"</button>
  </div>
}
