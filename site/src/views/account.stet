// Where the oil has gone.
import ../exhibit { Reports }
import ../oil { Tally }
import ../units { Unit }
import ./columns { Columns }

// It's outside the view, so that it lasts through a visit to the easel.
var unit = Unit.percent

pub view Account(shown: Reports) {
  <section class="account">
    <header>
      <h2>"Where the oil is"</h2>
      <div class="segmented" role="group" aria-label="Unit">
        for choice in Unit.all {
          <button aria-pressed={@unit == choice} on.click={@unit = choice}>{choice.label}</button>
        }
      </div>
    </header>
    <Columns shown={shown}>
      view part(_, report) { <Shares tally={report.survey.tally}/> }
    </Columns>
  </section>
}

view Shares(tally: Tally) {
  live figures = @unit.round(tally)

  <div class="shares">
    <span class="in-paint" style.flex-grow={tally.paint}></span>
    <span class="in-canvas" style.flex-grow={tally.canvas}></span>
    <span class="in-air" style.flex-grow={tally.air}></span>
  </div>
  <dl>
    <dt><i class="in-paint"></i>"In the paint"</dt>
    <dd>{@figures.write(@figures.paint)}</dd>
    <dt><i class="in-canvas"></i>"Soaked into the canvas"</dt>
    <dd>{@figures.write(@figures.canvas)}</dd>
    <dt><i class="in-air"></i>"Lost to the air"</dt>
    <dd>{@figures.write(@figures.air)}</dd>
    <dt class="total">"Brushed on"</dt>
    <dd class="total">{@figures.write(@figures.poured)}</dd>
  </dl>
}
