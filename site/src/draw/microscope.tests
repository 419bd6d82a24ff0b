import ../diagnosis { Cause, Diagnosis }
import ../lattice { Lattice }
import ../painting { Painting }
import ../picture { Dab, Habit, Layer }
import ../section
import ../swatches { aged, click_crack, lean, rich, swatch, wash }

// A crack wanders, so a hairline may be a little to one side of the joint.
fn is_split(slide: Slide, level: Int) -> Bool {
  21.any_below(k => slide.crack_at(level, vec2(F32(k - 10) * 0.005, 0.3)) > 0.5)
}

// Which of the lower two levels of paint are drawn split.
fn levels_split(cut: Section) -> List<Int> {
  slide = Slide.of(cut, 0)
  [1, 2].filter(level => is_split(slide, level))
}

fn is_from_sliding(cause: Cause) -> Bool { cause is :lean_over_fat | :covered_too_soon | :softened }

test "a crack from sliding goes through the top layer, and any other through them all" (
  cause: Cause,
) {
  cut = section.cut(aged(swatch([rich, lean]), 1.0), vec2(8, 6), 9)
  crack = Diagnosis { ..cut.crack else never, cause }
  expected: List<Int> = if is_from_sliding(cause) { [2] } else { [1, 2] }
  expect levels_split(Section { ..cut, crack }) == expected
}

test "whole paint isn't drawn split" {
  expect levels_split(section.cut(swatch([rich, lean]), vec2(8, 6), 9)).is_empty()
}

test "a body that slid is drawn split, though the cell beside it has a finish" {
  glaze = Layer { habit: Habit { oil: 60, thickness: 20 }, dabs: [Dab { ..wash, radius: 4 }] }
  layers = [
    Layer { habit: rich, dabs: [wash] },
    Layer { habit: Habit { ..lean, wait: :no_time }, dabs: [wash] },
    glaze,
  ]
  painting = aged(Painting.new(swatches.swatch_cells, layers), 1.0)
  cuts = painting.film.cracks.map(crack => click_crack(painting, crack.seam))
  cut = cuts.first_where(found => {
    found.crack?.top.tier == :body
      and max(found.left.strata[3].thickness, found.right.strata[3].thickness) > 0
  }) else never

  expect cut.crack?.cause == :lean_over_fat and levels_split(cut) == [2]
}

test "the layers that are drawn split are those that the words say, round a patch of finish" (
  habits: [Habit; 3],
) {
  set_time_limit(4m)
  patch = Dab { ..wash, from: vec2(1, 1), to: vec2(1, 1), radius: 2.5 }
  layers =
    List.filled_by(3, k => Layer { habit: habits[k], dabs: [if k == 2 { patch } else { wash }] })
  painting = aged(Painting.new(Lattice { columns: 10, rows: 10 }, layers), 5.0)
  for crack in painting.film.cracks {
    cut = click_crack(painting, crack.seam)
    (slide, diagnosis) = (Slide.of(cut, 0), cut.crack else never)
    listed = [3, 2, 1].filter(level => cut.described.strata[level].thickness > 0)
    split = listed.filter(level => is_split(slide, level))
    expect split == if is_from_sliding(diagnosis.cause) { [listed[0]] } else { listed }
  }
}
