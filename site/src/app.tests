import test_tabs
import ./visitor { open_plainly }

with test_tabs

test "no jumble of clicks breaks the page" {
  set_time_limit(15m)
  tab = open_plainly()
  tab.run_random_steps(40)
  expect tab.is_visible("Three Centuries of Cracks")
}
