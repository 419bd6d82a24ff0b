import test_tabs { css }
import ../visitor { open_plainly }

with test_tabs

test "the brush says how its mixture dries, and changing it is no step for Undo" {
  set_time_limit(15m)
  tab = open_plainly()
  tab.click("Paint")
  expect tab.texts(css(".pigment")) == ["Ultramarine, dries steadily"]
  for (pigment, words) in [("Vermilion", "dries slowly"), ("Bitumen", "hardly dries")] {
    tab.click(pigment)
    expect tab.texts(css(".pigment")) == ["{pigment}, {words}"]
  }

  for (white, words) in [("20", "dries slowly"), ("90", "dries fast")] {
    tab.type("White", white)
    expect tab.texts(css(".pigment")) == ["Bitumen, {words}"]
  }

  expect tab.is_disabled("Undo")
}
