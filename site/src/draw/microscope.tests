import ../diagnosis { Cause, Diagnosis }
import ../section
import ../swatches { aged, lean, rich, swatch }

// The levels of paint that are drawn split, in a swatch that has two.
fn levels_split(cut: Section) -> List<Int> {
  slide = Slide.of(cut, 0)
  [1, 2].filter(level => slide.crack_at(level, vec2(0, 0.3)) > 0.5)
}

test "a crack from sliding goes through the top layer, and any other through them all" (
  cause: Cause,
) {
  cut = section.cut(aged(swatch([rich, lean]), 1.0), vec2(8, 6), 9)
  crack = Diagnosis { ..cut.crack else never, cause }
  expected: List<Int> = if cause is :lean_over_fat | :covered_too_soon { [2] } else { [1, 2] }
  expect levels_split(Section { ..cut, crack }) == expected
}

test "whole paint isn't drawn split" {
  expect levels_split(section.cut(swatch([rich, lean]), vec2(8, 6), 9)).is_empty()
}
