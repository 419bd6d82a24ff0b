import test_tabs { BrowserTab, becomes_true, css, wait }
import ../visitor {
  age_shown, compare_with, fetch_notes, go_to_year, is_paused, let_it_arrive, open_plainly,
  picoliters_shown, progress,
}

with test_tabs

fn column(tab: BrowserTab, number: Int) -> List<Text> {
  tab.texts(css(".comparison tbody tr > :nth-child({number})"))
}

// First crack, cracks, width, mostly from, wrinkled and oil lost.
fn figures(tab: BrowserTab, half: Half) -> List<Text> { column(tab, Int(half) + 2)[..6] }

fn names(tab: BrowserTab) -> List<Text> {
  named = tab.texts(css(".inspector h3"))
  expect tab.texts(css(".account h3")) == named
  if not named.is_empty() { expect tab.texts(css(".comparison thead th"))[1..] == named }
  named
}

// Her painter's buttons, as apart from the list of rivals.
fn imitate(tab: BrowserTab, painter: Str) {
  tab.click(css("[aria-label=Habits] button", text: painter))
}

fn expect_hasty_and_careful_at_30(tab: BrowserTab) {
  expect age_shown(tab) == "30 years" and tab.value("Three centuries") == "621" and is_paused(tab)
  expect names(tab) == ["Hasty", "Careful"]
  expect column(tab, 1)[..6]
    == ["First crack", "Cracks", "Width", "Mostly from", "Wrinkled", "Oil lost"]
  expect figures(tab, :left) == ["4 days", "3.0 m", "67 µm", "Lean over fat", "4%", "18%"]
  expect figures(tab, :right) == ["None", "0.0 m", "None", "Nothing", "0%", "18%"]
  expect picoliters_shown(tab)[..3] == [1_233_275_886, 98_862_134, 285_919_064]
  expect picoliters_shown(tab)[4..7] == [647_288_544, 40_010_804, 146_394_140]
}

test "at 30 years Hasty has cracked and Careful hasn't, until 35" {
  set_time_limit(15m)
  tab = open_plainly()
  tab.click("Picoliters")
  expect tab.value("Compare with") == "nobody" and tab.count(css(".comparison")) == 0
  compare_with(tab, "Careful")
  go_to_year(tab, 30)
  expect_hasty_and_careful_at_30(tab)
  expect not tab.is_visible("The habits are the same.")

  go_to_year(tab, 36)
  for first_crack in ["35 years", "None"] {
    tab.press_in("Three centuries", "left")
    let_it_arrive(tab)
    expect age_shown(tab) == "35 years" and figures(tab, :right)[0] == first_crack
  }
}

test "a roundabout route gives the same figures, and each painting one note" {
  set_time_limit(15m)
  tab = open_plainly()
  compare_with(tab, "Careful")
  go_to_year(tab, 300)
  tab.click("Picoliters")
  ancient = tab.texts(css(".comparison td, .account dd"))
  go_to_year(tab, 1)
  expect age_shown(tab) == "12 months" and figures(tab, :left)[1..3] == ["1.3 m", "83 µm"]
  go_to_year(tab, 100)
  expect figures(tab, :left)[1..3] == ["11.3 m", "53 µm"]
  expect figures(tab, :right)[1..3] == ["9.5 m", "28 µm"]
  for year in [0, 30] { go_to_year(tab, year) }
  expect_hasty_and_careful_at_30(tab)

  tab.click("Play")
  wait(25s)
  expect age_shown(tab) == "300 years" and tab.texts(css(".comparison td, .account dd")) == ancient
  expect fetch_notes(tab).map(note => (note.painter, note.width))
    == [("Hasty", "51 µm"), ("Careful", "29 µm")]
}

test "pinned habits stay as they were while she changes one, and undoes that" {
  set_time_limit(15m)
  tab = open_plainly()
  compare_with(tab, "Pin these habits")
  tab.click("Paint")
  expect tab.is_disabled("Undo")
  tab.type("Body dries for", "Half a year")
  tab.click("Age it 300 years")
  go_to_year(tab, 10)
  expect names(tab) == ["You", "Hasty"]
  expect tab.texts(css(".comparison tbody tr"))[6..] == ["Body wait Half a year A week"]
  expect figures(tab, :left)[0] == "None" and figures(tab, :right)[1..3] == ["1.5 m", "86 µm"]

  go_to_year(tab, 300)
  [own, hasty] = fetch_notes(tab) else never
  expect own.painter == "You 25%, 25 µm and a month; 55%, 90 µm and half a year; 28% and 50 µm"
  expect (own.first_crack, own.cracks, own.width) == ("15 years", "17.9 m", "42 µm")
  expect own.cause == "Too much oil" and hasty.painter == "Hasty"

  tab.click("Paint")
  tab.click("Undo")
  tab.click("Age")
  expect age_shown(tab) == "0 days" and names(tab) == ["Hasty", "Hasty"]
}

test "habits of her own are called Pinned on the right, but You in the notebook, and can be pinned again" {
  set_time_limit(15m)
  tab = open_plainly()
  tab.click("Blank")
  for oil in ["40", "41"] {
    tab.click("Paint")
    tab.type("Body oil", oil)
    tab.click("Age")
    compare_with(tab, "Pin these habits")
    expect names(tab) == ["You", "Pinned"] and tab.value("Compare with") == "pinned"
    expect tab.is_visible("The habits are the same.")
  }

  imitate(tab, "Hasty")
  go_to_year(tab, 300)
  expect names(tab) == ["Hasty", "Pinned"]
  expect tab.texts(css(".comparison tbody tr"))[6..] == ["Body oil 55% 41%"]
  expect fetch_notes(tab).map(note => note.painter)
    == ["Hasty", "You 25%, 25 µm and a month; 41%, 90 µm and a week; 28% and 50 µm"]
}

test "a comparison comes and goes at the same age, and a new picture starts both again" {
  set_time_limit(15m)
  tab = open_plainly()
  tab.click("Picoliters")
  go_to_year(tab, 100)
  tab.type("Compare with", "Reckless")
  wait(20ms)
  expect progress(tab) == "Bringing Reckless to 100 years…" and age_shown(tab) == "100 years"
  let_it_arrive(tab)
  expect age_shown(tab) == "100 years" and is_paused(tab)
  expect figures(tab, :right)[1..3] == ["14.9 m", "118 µm"]

  compare_with(tab, "Nobody")
  expect age_shown(tab) == "100 years" and is_paused(tab) and names(tab).is_empty()
  expect picoliters_shown(tab).size == 4 and picoliters_shown(tab)[0] == 1_129_813_335

  tab.type("Compare with", "Reckless")
  tab.click("Lemons")
  wait(10ms)  // Reckless is still catching up, and hears of it at its next turn.
  expect age_shown(tab) == "0 days" and names(tab) == ["Hasty", "Reckless"]
  go_to_year(tab, 10)
  expect (figures(tab, :left)[1], figures(tab, :right)[1]) == ("3.0 m", "7.4 m")

  tab.click("Start again")
  expect age_shown(tab) == "0 days" and names(tab) == ["Hasty", "Reckless"]
  expect figures(tab, :left)[0] == "None" and figures(tab, :right)[0] == "None"
}

test "time waits for a new rival, which never shows the last one's figures, and then goes on" {
  set_time_limit(15m)
  tab = open_plainly()
  compare_with(tab, "Oily")
  tab.type("Three centuries", "300")
  let_it_arrive(tab)
  tab.click("Play")
  tab.type("Compare with", "Stingy")
  expect becomes_true(1s, () => names(tab).is_empty())
  let_it_arrive(tab)
  expect names(tab) == ["Hasty", "Stingy"] and tab.value("Three centuries") == "300"
  wait(1s)
  expect not is_paused(tab) and (tab.value("Three centuries").to_int() else never) > 310
}

test "a painting and its twin are noted once, however often they're aged" {
  set_time_limit(15m)
  tab = open_plainly()
  compare_with(tab, "Hasty")
  expect tab.is_visible("The habits are the same.") and column(tab, 1).size == 6
  go_to_year(tab, 300)
  expect fetch_notes(tab).size == 1

  for painter in ["Careful", "Hasty"] { imitate(tab, painter) }
  expect age_shown(tab) == "0 days"
  go_to_year(tab, 300)
  expect fetch_notes(tab).size == 1
}
