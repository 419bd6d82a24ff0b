import test_tabs { css }
import ./visitor {
  fetch_notes, go_to_year, laptop, oil_lines, open_plainly, open_undrawn, set_layer, tap,
}

with test_tabs

test "README.md's example goes as it says, wherever the middle is taken to be" {
  set_time_limit(15m)
  (x, y) = each((88.0, 66.0), (83.0, 70.3))
  tab = open_undrawn(screen: laptop)
  tab.click("Blank")
  tab.type("Width", "40")
  set_layer(tab, "Underpainting", 62, 120)
  tab.type("Underpainting dries for", "A day")
  tab.click("Vermilion")
  tap(tab, x, y)

  tab.click("Body")
  set_layer(tab, "Body", 25, 40)
  tab.click("Lead white")
  tap(tab, x, y)

  tab.click("Age it 300 years")
  go_to_year(tab, 300)
  tap(tab, x, y)
  expect tab.texts(css(".finding")) == [
    "Lean over fat, after 2 days. When the picture was new, the body had 25% oil, and the underpainting under it had 61%. The top shrank as it hardened, and slid apart on the soft layer.",
  ]
  expect oil_lines(tab) == ["59%", "9%", "32%", "100%"]
  expect fetch_notes(tab).map(note => (note.first_crack, note.cause))
    == [("1 day", "Lean over fat")]
}

test "no jumble of clicks breaks the page" {
  set_time_limit(15m)
  tab = open_plainly()
  tab.run_random_steps(40)
  expect tab.is_visible("Three Centuries of Cracks")
}
