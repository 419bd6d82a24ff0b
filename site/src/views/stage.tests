import test_tabs { BrowserTab, css, wait }
import ../visitor { finding, oil_shown, open_plainly }

with test_tabs

fn press_keys(tab: BrowserTab, key: Str, times: Int = 1) {
  for _ in 0..times { tab.press_in(css("#painting"), key) }
}

fn layers_listed(tab: BrowserTab) -> List<Text> {
  wait(125ms)
  tab.texts(css(".strata li > :first-child"))
}

test "the keyboard alone can paint a stroke, and cut a section through it" {
  set_time_limit(15m)
  tab = open_plainly()
  tab.press_in("Blank", "enter")
  press_keys(tab, "shift+right", times: 5)
  tab.press_in("Age it 300 years", "enter")
  wait(125ms)
  expect oil_shown(tab)[3] > 0

  press_keys(tab, "left")
  expect layers_listed(tab) == ["Underpainting"]
  press_keys(tab, "up", times: 3)
  expect layers_listed(tab).is_empty() and finding(tab) == "Bare canvas."
}
