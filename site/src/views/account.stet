// Where the oil has gone.
import ../exhibit { Reports }
import ../oil { Tally }
import ./columns { Columns }

pub view Account(shown: Reports) {
  <section class="account">
    <h2>"Where the oil is" <small>"in picoliters"</small></h2>
    <Columns shown={shown}>
      view part(_, report) { <Shares tally={report.survey.tally}/> }
    </Columns>
  </section>
}

view Shares(tally: Tally) {
  <div class="shares">
    <span class="in-paint" style.flex-grow={tally.paint}></span>
    <span class="in-canvas" style.flex-grow={tally.canvas}></span>
    <span class="in-air" style.flex-grow={tally.air}></span>
  </div>
  <dl>
    <dt><i class="in-paint"></i>"In the paint"</dt>
    <dd>{tally.paint.with_commas()}</dd>
    <dt><i class="in-canvas"></i>"Soaked into the canvas"</dt>
    <dd>{tally.canvas.with_commas()}</dd>
    <dt><i class="in-air"></i>"Lost to the air"</dt>
    <dd>{tally.air.with_commas()}</dd>
    <dt class="total">"Brushed on"</dt>
    <dd class="total">{tally.poured.with_commas()}</dd>
  </dl>
}
