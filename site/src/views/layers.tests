import test_tabs { BrowserTab, css, wait }
import ../visitor {
  Note, age_shown, fetch_notes, go_to_year, is_paused, open_plainly, open_undrawn, picoliters_shown,
  set_layer, tap,
}

with test_tabs

test "a change of habits shows in the layers, and starts the painting again" {
  set_time_limit(15m)
  tab = open_plainly()
  tab.click("Picoliters")
  wait(2s)
  hasty_oil = picoliters_shown(tab)[3]
  tab.click("Paint")
  tab.click("Stingy")
  tab.type("Body oil", "40")
  tab.type("Body dries for", "Not at all")
  expect tab.texts(css(".layer output")) == [
    "18%, starved", "20 µm", "40%, medium", "25 µm", "100% still wet", "17%, starved", "20 µm",
    "0% still wet",
  ]
  expect tab.is_visible("Your own, as you set them under Paint.")

  tab.click("Age it 300 years")
  wait(125ms)
  expect age_shown(tab) == "0 days" and picoliters_shown(tab)[3] < hasty_oil / 3
}

test "choosing the painter who's already chosen starts again, but is no step for Undo" {
  set_time_limit(15m)
  tab = open_plainly()
  go_to_year(tab, 100)
  tab.click("Hasty")
  expect age_shown(tab) == "0 days" and not is_paused(tab)
  wait(1s)
  expect age_shown(tab) != "0 days"
  tab.click("Paint")
  expect tab.is_disabled("Undo")
}

// ## Waits

fn paint_spot(tab: BrowserTab, tier: Str, pigment: Str, width: Int, x: F64, y: F64) {
  for choice in ["Paint", tier, pigment] { tab.click(choice) }
  tab.type("Width", "{width}")
  tap(tab, x, y)
}

// Lean white in this layer, on rich vermilion that has had a day. The body's wait is two years.
fn open_disaster(white: Str) -> BrowserTab {
  tab = open_undrawn()
  tab.click("Blank")
  set_layer(tab, "Underpainting", 62, 120)
  set_layer(tab, white, 25, 40)
  tab.type("Underpainting dries for", "A day")
  tab.type("Body dries for", "Two years")
  paint_spot(tab, "Underpainting", "Vermilion", 40, 88.0, 66.0)
  paint_spot(tab, white, "Lead white", 40, 88.0, 66.0)
  tab
}

// Gives the painting's row in the notebook.
fn age_300_years(tab: BrowserTab) -> Note {
  tab.click("Age it 300 years")
  go_to_year(tab, 300)
  fetch_notes(tab).last() else never
}

// The number in some words such as "4 days", if that's their unit.
fn amount(words: Str, unit: Str) -> F64? {
  (number, noun) = words.cut(' ')
  if (try noun) == unit or noun == "{unit}s" { number.to_float() } else { none }
}

test "a faraway dot of finish doesn't save lean white on wet vermilion" {
  set_time_limit(15m)
  tab = open_disaster("Body")
  alone = age_300_years(tab)
  paint_spot(tab, "Finish", "Lead white", 2, 10.0, 10.0)
  dotted = age_300_years(tab)
  expect tab.texts(css(".badge")) == ["2"]
  for row in [alone, dotted] {
    expect (row.first_crack, row.cracks, row.cause) == ("1 day", "1.1 m", "Lean over fat")
  }

  [one, other] = [alone, dotted].map(row => amount(row.width, "µm") else never) else never
  expect min(one, other) > 300.0 and (one - other).abs() < min(one, other) / 10.0
}

test "a faraway dot of body gives the underpainting no more time, but its own wait does" {
  set_time_limit(15m)
  tab = open_disaster("Finish")
  paint_spot(tab, "Body", "Lead white", 2, 10.0, 10.0)
  hurried = age_300_years(tab)
  expect amount(hurried.first_crack, "day") is some(days) and days <= 7.0
  expect hurried.cause == "Lean over fat"

  tab.click("Paint")
  tab.type("Underpainting dries for", "Two years")
  patient = age_300_years(tab)
  expect amount(patient.first_crack, "year") is some(years) and years >= 10.0
  expect patient.cause == "Old age"
}

test "the estuary's finish doesn't save a lean body on a wet underpainting" {
  set_time_limit(15m)
  tab = open_plainly()
  for choice in ["Paint", "Careful"] { tab.click(choice) }
  set_layer(tab, "Underpainting", 62, 120)
  set_layer(tab, "Body", 25, 40)
  tab.type("Underpainting dries for", "A day")
  expect amount(age_300_years(tab).first_crack, "day") is some(days) and days <= 7.0
}
