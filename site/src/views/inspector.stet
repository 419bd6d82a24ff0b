// The cross-section, and what it shows in words.
import browser
import graphics
import shading { Vec2 }
import ../calendar
import ../device
import ../diagnosis { Reading }
import ../draw/microscope
import ../exhibit { Reports }
import ../gallery
import ../halves { Half }
import ../painting { Painting }
import ../percent
import ../section { Section }
import ../strata { Tier, top_level }
import ./columns { Columns }

pub view Inspector(shown: Reports) {
  <section class="inspector">
    <h2>"Cross-section" <small>"click any crack"</small></h2>
    <Columns shown={shown}>
      view part(half, report) { <Cut half={half} cut={report.section}/> }
    </Columns>
  </section>
}

view Cut(half: Half, cut: Section) {
  if device.has_gpu == true {
    <canvas
      id={if half == :left { "section" } else { "other-section" }}
      role="img"
      aria-label="The layers of paint, seen from the side"
      on.mount={await show(element, half)}
    ></canvas>
  }
  <ul class="strata">
    for layer in layer_list(cut) key layer.tier {
      <li><span>{layer.tier.label}</span><span>{describe(layer)}</span></li>
    }
  </ul>
  <p class="finding"><strong>{headline(cut)}</strong>" {story(cut)}"</p>
  if cut.strength > 0 {
    <p class="hint figures">{figures(cut)}</p>
  }
}

fn show(canvas: HTMLCanvasElement, half: Half) {
  start = await Window.next_frame()
  loop {
    now = await Window.next_frame()
    if device.has_gpu != true { continue }
    graphics.resize_to_display(canvas)
    if gallery.shown is some(shown) and half.of(shown) is some(report) {
      microscope.draw(canvas, report.section, F32((now - start) / 1000.0))
    }
  }
}

// The layers that have paint in them, from the top down.
fn layer_list(cut: Section) -> List<Reading> {
  claim result.is_empty()
    == every level in 1..=top_level { not (cut.described.strata[level].thickness > 0) }
  claim every layer in result {
    layer.stratum.thickness > 0 and identical(layer.stratum, cut.described.strata[layer.tier.level])
  }

  layers =
    Tier.all.reversed().map(tier => Reading { tier, stratum: cut.described.strata[tier.level] })
  layers.filter(layer => layer.stratum.thickness > 0)
}

fn describe(layer: Reading) -> Text {
  "{F64(layer.stratum.thickness).to_fixed(0)} µm, {layer.oil()} oil, {layer.wetness()}"
}

fn headline(cut: Section) -> Text {
  claim (result == "Bare canvas.") == (cut.crack is none and layer_list(cut).is_empty())

  if cut.crack is some(crack) {
    return "{crack.cause.title}, after {calendar.describe(crack.day)}."
  }

  if layer_list(cut).is_empty() { "Bare canvas." } else { "No crack here yet." }
}

// "Bare canvas." is said just when there's no crack to show, and no paint in the cell that's
// described. `section.cut` claims that this is the clicked one.
pub proof fn bare_canvas_is_bare(painting: Painting, cut: Section, cell: Size) {
  require cell < painting.film.lattice.size() and cut.describes(painting, cell)

  spec is_bare = every level in 1..=top_level { painting.strata.coat(level, cell).pigment == 0 }
  claim (headline(cut) == "Bare canvas.") == (cut.crack is none and is_bare)
}

// Wherever the click is, a layer is listed under every other heading.
pub proof fn only_bare_canvas_lists_nothing(painting: Painting, place: Vec2, reach: F32) {
  spec cut = section.cut(painting, place, reach)
  claim layer_list(cut).is_empty() == (headline(cut) == "Bare canvas.")
}

fn story(cut: Section) -> Text {
  if cut.crack is some(crack) { return crack.explanation() }
  if layer_list(cut).is_empty() { return "There's no paint here to crack." }
  "Air hardens each layer from the top down, and the paint shrinks as it loses oil."
}

fn figures(cut: Section) -> Text {
  (strain, strength) = (stretch(cut.strain), stretch(cut.strength))
  if cut.crack is none {
    return "Its strain is {strain}, and its strength is {strength}."
  }

  passed_on = cut.share_passed_on()
  source = if passed_on < 0.02 {
    ""
  } else {
    " Its neighbors passed it {percent.write(passed_on)} of that strain."
  }

  "A strain of {strain} exceeded its strength of {strength}.{source}"
}

// Four places show a strain exactly, so two that differ never look the same.
fn stretch(millionths: Int) -> Text { "{millionths / 10_000}.{(millionths % 10_000).zero_pad(4)}%" }

expect stretch(12_034) == "1.2034%" and stretch(70) == "0.0070%"
