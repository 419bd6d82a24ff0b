import ../diagnosis { Cause, Diagnosis }
import ../painting { Painting }
import ../picture { Dab, Habit, Layer }
import ../section
import ../swatches { aged, click_crack, lean, rich, swatch, wash }

// Which of the lower two levels of paint are drawn split.
fn levels_split(cut: Section) -> List<Int> {
  slide = Slide.of(cut, 0)
  [1, 2].filter(level => slide.crack_at(level, vec2(0, 0.3)) > 0.5)
}

test "a crack from sliding goes through the top layer, and any other through them all" (
  cause: Cause,
) {
  cut = section.cut(aged(swatch([rich, lean]), 1.0), vec2(8, 6), 9)
  crack = Diagnosis { ..cut.crack else never, cause }
  expected: List<Int> = if cause is :lean_over_fat | :covered_too_soon { [2] } else { [1, 2] }
  expect levels_split(Section { ..cut, crack }) == expected
}

test "whole paint isn't drawn split" {
  expect levels_split(section.cut(swatch([rich, lean]), vec2(8, 6), 9)).is_empty()
}

test "a body that slid is drawn split, though the cell beside it has a finish" {
  glaze = Layer { habit: Habit { oil: 60, thickness: 20 }, dabs: [Dab { ..wash, radius: 4 }] }
  layers = [
    Layer { habit: rich, dabs: [wash] },
    Layer { habit: Habit { ..lean, wait: :no_time }, dabs: [wash] },
    glaze,
  ]
  painting = aged(Painting.new(swatches.swatch_cells, layers), 1.0)
  cuts = painting.film.cracks.map(crack => click_crack(painting, crack.seam))
  cut = cuts.first_where(found => {
    found.crack?.top.tier == :body
      and max(found.left.strata[3].thickness, found.right.strata[3].thickness) > 0
  }) else never

  expect cut.crack?.cause == :lean_over_fat and levels_split(cut) == [2]
}
