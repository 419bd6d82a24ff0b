import ../picture { Habit, Layer }
import ../support

fn covered_share(dabs: List<Dab>) -> F64 {
  cover = Layer { habit: Habit { oil: 40, thickness: 50 }, dabs }.cover(support.cells)
  F64(cover.count(dab => dab is not none)) / F64(cover.size)
}

test "the first two layers cover the canvas, and the last only some passages" {
  expect covered_share(underpainting()) > 0.96 and covered_share(body()) > 0.96
  expect 0.2 < covered_share(finish()) < 0.5
}
