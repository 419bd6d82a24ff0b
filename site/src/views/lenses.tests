import test_tabs { css }
import ../visitor { open_plainly }

with test_tabs

test "each lens says how to read it" {
  set_time_limit(15m)
  tab = open_plainly()
  tab.click("Oil")
  expect tab.texts(css(".legend span")) == ["Hard", "Wet. Brighter is more."]
  expect tab.count(css(".legend .oil-scale")) == 1
  tab.click("Strain")
  expect tab.texts(css(".legend span")) == ["Slack", "About to crack"]
  expect tab.count(css(".legend .strain-scale")) == 1
  tab.click("When new")
  expect tab.texts(css(".legend")) == ["The picture as it was on the day it was finished."]
}
