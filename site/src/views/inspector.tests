import shading { vec2 }
import ../diagnosis { Diagnosis }
import ../findings { Findings }
import ../lattice { Axis, Lattice }
import ../painting { Painting }
import ../paints { Pigment }
import ../picture { Dab, Habit, Layer, Microns, Richness, Wait }
import ../section
import ../support
import ../swatches { Patches, aged, click_crack, lean, patchy, wash }

// A click in the middle of a cell, with no crack in reach.
fn click_cell(painting: Painting, cell: Size) -> Section {
  section.cut(painting, support.from_lattice(painting.film.lattice.center(cell)), 0)
}

// The name and the thickness of each layer in a cell, from the top down.
fn paint_in(painting: Painting, cell: Int) -> List<(Text, F32)> {
  var layers = List<(Text, F32)>()
  if not painting.film.lattice.is_inside(cell) { return layers }
  for (level, name) in [(3, "Finish"), (2, "Body"), (1, "Underpainting")] {
    if painting.strata.coat(level, cell).pigment == 0 { continue }
    layers.push((name, F32(painting.strata.thickness(level, cell))))
  }

  layers
}

fn paint_listed(cut: Section) -> List<(Text, F32)> {
  layer_list(cut).map(layer => ("{layer.tier.label}", layer.stratum.thickness))
}

// The strain and the strength of each side that a painted cell shares with other paint.
fn shared_sides(painting: Painting, cell: Size) -> List<(Int, Int)> {
  var sides = List<(Int, Int)>()
  for axis in Axis.all {
    stride = painting.film.lattice.stride(axis)
    for neighbor in [cell + stride, cell - stride] {
      if paint_in(painting, neighbor).is_empty() { continue }
      first = min(cell, neighbor)
      sides.push((painting.film.strain(first, axis), painting.film.strength(first, axis)))
    }
  }

  sides
}

test "a click away from cracks describes the clicked cell" (layers: [Patches; 3]) {
  set_time_limit(4m)
  painting = aged(patchy(layers), each(0.0, 300.0))
  for cell in 0..painting.wear.size {
    cut = click_cell(painting, cell)
    expect paint_listed(cut) == paint_in(painting, cell)
    if paint_in(painting, cell).is_empty() {
      expect headline(cut) == "Bare canvas." and story(cut).contains("no paint")
      expect cut.strength == 0
      continue
    }

    expect headline(cut) == "No crack here yet." and not story(cut).contains("no paint")
    sides = shared_sides(painting, cell)
    expect if sides.is_empty() { cut.strength == 0 } else { sides.has((cut.strain, cut.strength)) }
  }
}

test "every cell of a stroke is paint, up to its edges" {
  stroke = Dab { ..wash, from: vec2(119, 20), to: vec2(119, 110), radius: each(1.0, 4.0) }
  painting = Painting.new(support.cells, [Layer { habit: lean, dabs: [stroke] }])
  cells = List
    .filled_by(painting.wear.size, cell => cell)
    .filter(cell => not paint_in(painting, cell).is_empty())
  expect cells.size > 150
  for cell in cells {
    cut = click_cell(painting, cell)
    expect headline(cut) == "No crack here yet." and paint_listed(cut) == [("Underpainting", 35)]
  }
}

test "a lone cell of paint has no strain or strength to give" {
  at = support.from_lattice(swatches.swatch_cells.center(swatches.middle_cell))
  speck = Layer { habit: lean, dabs: [Dab { ..wash, from: at, to: at, radius: 0.1 }] }
  cut = section.cut(Painting.new(swatches.swatch_cells, [speck]), at, 3)
  expect headline(cut) == "No crack here yet." and cut.strength == 0
}

test "a click on a crack lists the cell that the words blame" (layers: [Patches; 3]) {
  set_time_limit(4m)
  var painting = patchy(layers)
  while painting.step < calendar.last_step {
    known = painting.film.cracks.size
    painting.advance()
    for crack in painting.film.cracks[known..] {
      cut = click_crack(painting, crack.seam)
      ends = [crack.seam.cell, crack.seam.cell + painting.film.lattice.stride(crack.seam.axis)]
      blamed = ends.filter(cell => painting.wear[cell].shrink == cut.crack?.shrink)
      expect blamed.any(cell => paint_listed(cut) == paint_in(painting, cell))
    }
  }
}

// ## Strain and strength

test "whole paint's strain and strength are given in that order" {
  cut = Section {
    ..click_cell(swatches.swatch([lean]), swatches.middle_cell),
    strain: 25,
    strength: 15_600,
  }

  expect figures(cut) == "Its strain is 0.0025%, and its strength is 1.5600%."
}

test "the neighbors are said to have passed on whatever the cell's own shrinking leaves" {
  opened = first_crack([even(:vermilion, 55, 100, wait: :day), even(:lead_white, 35, 40)])
  (shrink, ending) = each(
    (0.005, " Its neighbors passed it 75% of that strain."),
    (0.0194, " Its neighbors passed it 3% of that strain."),
    (0.0198, ""),
    (0.03, ""),
  )

  crack = Diagnosis { ..opened.crack else never, shrink }
  cut = Section { ..opened, crack, strain: 20_000, strength: 19_999 }
  expect figures(cut) == "A strain of 2.0000% exceeded its strength of 1.9999%.{ending}"
}

// ## The soft layer

const unpainted = Layer { habit: lean }

fn even(pigment: Pigment, oil: Richness, thickness: Microns, wait: Wait = :month) -> Layer {
  Layer { habit: Habit { oil, thickness, wait }, dabs: [Dab { ..wash, mixture: pigment.pure() }] }
}

fn first_crack(layers: [Layer]) -> Section {
  var painting = Painting.new(swatches.swatch_cells, layers)
  while painting.film.cracks.is_empty() and painting.step < calendar.last_step {
    painting.advance()
  }

  click_crack(painting, painting.film.cracks[0].seam)
}

test "a dry, lean underpainting doesn't hide lean over fat" {
  cut = first_crack([
    even(:ochre, 20, 100, wait: :half_year),
    even(:vermilion, 55, 100, wait: :day),
    even(:lead_white, 35, 40),
  ])
  expect headline(cut).starts_with("Lean over fat")
  expect story(cut).contains("the finish had 35% oil, and the body under it had 55%")
}

test "a layer that wasn't dried at all was wholly wet" {
  cut = first_crack([unpainted, even(:ochre, 40, 60, wait: :no_time), even(:ochre, 40, 60)])
  expect headline(cut).starts_with("Covered too soon")
  expect story(cut).contains("the body was 100% wet")
}

test "the soft layer needn't be next to the top one" {
  cut = first_crack([
    even(:vermilion, 60, 150, wait: :no_time),
    even(:lead_white, 25, 20, wait: :day),
    even(:lead_white, 35, 40),
  ])
  expect headline(cut).starts_with("Lean over fat")
  expect story(cut).contains("the finish had 35% oil, and the underpainting under it had 59%")
}

test "of two layers that held as much wet oil, the upper is the soft one" {
  twin = even(:ochre, 50, 60, wait: :no_time)
  expect story(first_crack([twin, twin, even(:lead_white, 30, 40)])).contains("the body under it")
}

test "three points leaner isn't lean over fat, but four is, however the brush was loaded" {
  (oil, cause) = each((38, "Covered too soon"), (39, "Lean over fat"))
  top = Layer { ..even(:ochre, 35, 60), dabs: [Dab { ..wash, load: each(1.0, 0.9137, 1.0421) }] }
  cut = first_crack([unpainted, even(:ochre, oil, 60, wait: :no_time), top])
  expect headline(cut).starts_with(cause)
}

test "a soft layer that was hard at first isn't called wet" {
  cut = first_crack([even(:lead_white, 15, 60, wait: :two_years), even(:bitumen, 50, 180)])
  expect headline(cut).starts_with("Softened by wet oil")
  expect story(cut).contains("the underpainting was hard, but wet oil soaked in")
}

test "bitumen isn't said to have hardened before the quicker paint under it" {
  painting = Painting.new(swatches.swatch_cells, [
    even(:ultramarine, 68, 20, wait: :no_time),
    even(:verdigris, 62, 85, wait: :no_time),
    even(:bitumen, 23, 45),
  ])
  cuts = sections_on_opening(painting).filter(cut => {
    cut.described.strata[3].hardness < cut.described.strata[2].hardness
  })

  expect cuts.size > 10
  for cut in cuts {
    expect headline(cut).starts_with("Lean over fat") and not story(cut).contains("hardened first")
  }
}

// Each crack's section, on the day that it opens.
fn sections_on_opening(take painting: Painting) -> List<Section> {
  var cuts = List<Section>()
  while painting.step < calendar.last_step {
    known = painting.film.cracks.size
    painting.advance()
    for crack in painting.film.cracks[known..] { cuts.push(click_crack(painting, crack.seam)) }
  }

  cuts
}

// Paint slides most readily when it's lean, on rich paint that's still wet.
type Fat = Int where 50 <= it <= 70
type Lean = Int where 15 <= it <= 40

test "what the words say a sliding top did, it had done when the crack opened" (
  under: [(Pigment, Fat, Microns); 2],
  over: (Pigment, Lean, Microns),
) {
  set_time_limit(4m)
  layers = under.map(((pigment, oil, thickness)) => even(pigment, oil, thickness, wait: :no_time))
  finish = even(each(over.0, Pigment.bitumen), over.1, over.2)
  for cut in sections_on_opening(
    Painting.new(Lattice { columns: 10, rows: 10 }, layers + [finish])
  ) {
    diagnosis = cut.crack else never
    if not diagnosis.cause.is_from_sliding { continue }
    (words, top) = (story(cut), cut.described.strata[3])
    soft = cut.described.strata[Int((diagnosis.soft else never).tier) + 1]
    expect words.contains("hardened") and top.hardness > diagnosis.top.stratum.hardness
    expect not words.contains("shrank") or diagnosis.shrink > 0.0

    // The layer list shows a difference of one point.
    expect not words.contains("first") or top.hardness > soft.hardness - 0.01
  }
}

// The percentages in some words, such as "28%".
fn percents_in(words: Str) -> List<Text> {
  words.words().list().filter(word => word.has('%')).map(word => "{word.cut('%').0}%")
}

fn name_of(layer: Reading) -> Text { layer.tier.label.lower_ascii() }

fn oil_of(layer: Reading) -> Text { percents_in(describe(layer))[0] }

// "88% wet" or "hard".
fn state_of(layer: Reading) -> Text { describe(layer).split_text(", ").list()[2] }

// Of the layers listed under the top one, the first with the most wet oil.
fn soft_layer(fresh: Painting, cell: Size) -> Reading {
  under = layer_list(click_cell(fresh, cell))[1..]
  wet_oil = under.map(layer => fresh.strata.pool(Int(layer.tier) + 1, cell).wet)
  under[wet_oil.find(wet_oil.max() else never) else never]
}

// Reads every crack's words beside the layer list that its cell had at 0 days.
fn expect_true_words(fresh: Painting) {
  ancient = aged(fresh, 300.0)
  for crack in ancient.film.cracks {
    cut = click_crack(ancient, crack.seam)
    (words, diagnosis) = (story(cut), cut.crack else never)
    top = layer_list(click_cell(fresh, diagnosis.cell))[0]
    if diagnosis.cause is not :lean_over_fat | :covered_too_soon | :softened {
      expect percents_in(words).all(figure => figure == oil_of(top))
      continue
    }

    soft = soft_layer(fresh, diagnosis.cell)
    points_leaner = (soft.stratum.richness - top.stratum.richness) * 100
    if diagnosis.cause == :lean_over_fat {
      expect points_leaner > 3 and percents_in(words) == [oil_of(top), oil_of(soft)]
      expect words.contains("the {name_of(top)} had {oil_of(top)}")
      expect words.contains("the {name_of(soft)} under it had {oil_of(soft)}")
    } else {
      // A picoliter is less than a hundredth of a point.
      expect diagnosis.cause == :softened or points_leaner < 3.01
      expect percents_in(words) == percents_in(state_of(soft))
      expect words.contains("the {name_of(soft)} was {state_of(soft)}")
    }
  }
}

test "every figure for a layer is the list's at 0 days, in patchy paint" (layers: [Patches; 3]) {
  set_time_limit(4m)
  expect_true_words(patchy(layers))
}

test "every figure for a layer is the list's at 0 days, in even paint" (
  coats: [(Pigment, Richness, Microns, Wait); 3],
) {
  set_time_limit(4m)
  layers = coats.map(((pigment, oil, thickness, wait)) => even(pigment, oil, thickness, wait: wait))
  expect_true_words(Painting.new(Lattice { columns: 10, rows: 10 }, layers))
}

// ## Paint that had dried

fn at_300_years(layers: [Layer]) -> Painting {
  aged(Painting.new(swatches.swatch_cells, layers), 300.0)
}

// The sections of all the cracks that have this heading.
fn headed(painting: Painting, title: Str) -> List<Section> {
  cuts = painting.film.cracks.map(crack => click_crack(painting, crack.seam))
  cuts.filter(cut => headline(cut).starts_with("{title}, after "))
}

test "fat over lean that had two years to dry wasn't covered too soon" {
  painting = at_300_years([even(:lead_white, 24, 60, wait: :two_years), even(:madder, 50, 180)])
  softened = headed(painting, "Softened by wet oil")
  expect softened.size == 283 and headed(painting, "Old age").size == 63
  expect painting.film.cracks.size == 283 + 63
  expect Findings.of(painting).commonest_cause?.title == "Softened by wet oil"
  for cut in softened {
    expect story(cut)
      == "When the picture was new, the underpainting was hard, but wet oil soaked in afterward, so the paint on top had nothing firm to hold on to as it hardened and shrank."
  }
}

test "a layer that was 8% wet was softened by wet oil" {
  painting = at_300_years([even(:lead_white, 15, 60, wait: :week), even(:bitumen, 50, 180)])
  softened = headed(painting, "Softened by wet oil")
  expect softened.size == 262 and headed(painting, "Old age").size == 41
  expect painting.film.cracks.size == 262 + 41
  for cut in softened {
    expect story(cut).contains("the underpainting was 8% wet, but wet oil soaked in afterward")
  }
}

test "a layer that was 12% wet was covered too soon" {
  painting = at_300_years([even(:lead_white, 24, 60, wait: :week), even(:madder, 50, 180)])
  too_soon = headed(painting, "Covered too soon")
  expect too_soon.size == 326 == painting.diagnoses.count(crack => crack.cause.is_from_sliding)
  for cut in too_soon {
    expect story(cut)
      == "When the picture was new, the underpainting was 12% wet. The paint on top shrank as it hardened, and had nothing firm to hold on to."
  }
}

test "lead white slides on bitumen that had half a year to dry, but not if it had two years" {
  (wait, wetness, title, count) = each(
    (Wait.half_year, "39% wet", "Lean over fat", 446),
    (Wait.two_years, "11% wet", "Old age", 468),
  )
  layers = [even(:bitumen, 55, 90, wait: wait), even(:lead_white, 28, 50)]
  fresh = click_cell(Painting.new(swatches.swatch_cells, layers), swatches.middle_cell)
  expect state_of(layer_list(fresh)[1]) == wetness

  painting = at_300_years(layers)
  expect headed(painting, title).size == count == painting.film.cracks.size
}

// Dry paint is softened most readily by a deep, rich coat of a slow pigment.
type Deep = Int where 120 <= it <= 180

test "a crack from sliding is softened by wet oil just if its soft layer was under 10% wet" (
  under: (Pigment, Richness, Microns),
  over: (Fat, Deep),
) {
  set_time_limit(4m)
  fresh = Painting.new(Lattice { columns: 10, rows: 10 }, [
    even(under.0, under.1, under.2, wait: each(Wait.week, :month, :two_years)),
    even(each(Pigment.madder, :bitumen), over.0, over.1),
  ])
  ancient = aged(fresh, 300.0)
  for crack in ancient.film.cracks {
    cut = click_crack(ancient, crack.seam)
    diagnosis = cut.crack else never
    pool = fresh.strata.pool(1, diagnosis.cell)
    had_dried = F64(pool.wet) / F64(pool.total()) < 0.1
    expect headline(cut).starts_with("Softened by wet oil")
      == (diagnosis.cause.is_from_sliding and had_dried)
  }
}

// ## Young paint

test "the hasty estuary's early cracks aren't put down to age" {
  set_time_limit(10m)
  painting = aged(swatches.painted(:estuary, :hasty), 10.0)

  cut = section.cut(painting, vec2(28.6, 24.5), 3)
  expect headline(cut) == "Pulled by its neighbors, after 9 days."
  expect story(cut) == "This paint hadn't had time to age. Shrinking paint nearby tore it."
  expect figures(cut).starts_with("A strain of 0.9937% exceeded its strength of 0.9838%.")
  expect cut.crack?.cause.is_from_sliding == false

  titles = painting.diagnoses.filter(crack => crack.day < 3650.0).map(crack => crack.cause.title)
  expect titles.count(title => title == "Pulled by its neighbors") == 68
  expect not titles.has("Old age") and not titles.has("Too much oil")
}
