import ../picture { Habit, Layer }
import ../support

fn covered_share(dabs: List<Dab>) -> F64 {
  cover = Layer { habit: Habit { oil: 40, thickness: 50 }, dabs }.cover(support.cells)
  F64(cover.count(dab => dab is not none)) / F64(cover.size)
}

test "a picture's first two layers cover the canvas, and the last only some passages" {
  [under, body, finish] =
    each(Subject.estuary, Subject.lemons).paint().map(covered_share) else never
  expect under > 0.96 and body > 0.96 and 0.2 < finish < 0.5
}

test "the test strips leave a border of bare canvas" {
  expect Subject.strips.paint().all(dabs => 0.3 < covered_share(dabs) < 0.85)
}
