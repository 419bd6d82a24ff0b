import test_tabs { BrowserTab, css, wait }
import ../swatches
import ../visitor {
  age_shown, ask_for_year, compare_with, fetch_notes, go_to_year, is_paused, laptop, let_it_arrive,
  oil_lines, open_phone, open_plainly, open_undrawn, picoliters_shown, progress,
}

with test_tabs

fn chosen(tab: BrowserTab) -> Text { tab.texts(css(".account [aria-pressed=true]")).join(", ") }

fn lines_in(tab: BrowserTab, label: Str) -> List<Text> {
  tab.click(label)
  oil_lines(tab)
}

// All the words and figures that a unit mustn't change, and the colored bar.
fn all_else(tab: BrowserTab) -> List<Text> {
  bar = ["paint", "canvas", "air"].map(
    part => tab.attribute(css(".left .shares .in-{part}"), "style") else never
  )
  tab.texts(css(".age, .inspector, .comparison")) + bar + [tab.value("Three centuries")]
}

test "the oil is in percent at first, and can be read in each unit at 0 days and 300 years" {
  set_time_limit(15m)
  tab = open_plainly()
  go_to_year(tab, 0)
  expect tab.texts(css(".account button")) == ["Percent", "Microliters", "Picoliters"]
  expect chosen(tab) == "Percent" and oil_lines(tab) == ["95%", "2%", "3%", "100%"]
  expect lines_in(tab, "Microliters") == ["1,542.8", "32.2", "43.1", "1,618.1"]
  expect lines_in(tab, "Picoliters")
    == ["1,542,772,663", "32,220,115", "43,064,306", "1,618,057,084"]
  wait(1s)
  expect age_shown(tab) == "0 days" and is_paused(tab)

  go_to_year(tab, 300)
  expect lines_in(tab, "Percent") == ["63%", "5%", "32%", "100%"]
  expect lines_in(tab, "Microliters") == ["1,023.8", "82.2", "512.1", "1,618.1"]
  expect fetch_notes(tab).map(note => note.oil_lost) == ["32%"]
}

test "one choice serves both painters, and changes nothing else" {
  set_time_limit(15m)
  tab = open_plainly()
  compare_with(tab, "Careful")
  go_to_year(tab, 30)
  expect oil_lines(tab) == ["76%", "6%", "18%", "100%", "77%", "5%", "18%", "100%"]
  expect tab.texts(css(".comparison tbody tr"))[5] == "Oil lost 18% 18%"

  before = all_else(tab)
  expect lines_in(tab, "Microliters")
    == ["1,233.3", "98.9", "285.9", "1,618.1", "647.3", "40.0", "146.4", "833.7"]
  wait(1s)
  expect all_else(tab) == before and is_paused(tab)
}

test "the unit outlasts another picture and the easel, and is no step for Undo" {
  set_time_limit(15m)
  tab = open_plainly()
  tab.click("Lemons")
  tab.click("Microliters")
  go_to_year(tab, 100)
  expect oil_lines(tab) == ["1,234.0", "115.4", "439.1", "1,788.5"]

  tab.click("Paint")
  tab.click("Undo")
  expect tab.attribute("Estuary", "aria-pressed") == "true" and tab.is_disabled("Undo")
  tab.click("Age it 300 years")
  go_to_year(tab, 1)
  expect chosen(tab) == "Microliters" and oil_lines(tab) == ["1,346.4", "107.9", "163.8", "1,618.1"]
}

test "the unit changes while time plays, outlasts new starts and rivals, and isn't work" {
  set_time_limit(15m)
  tab = open_plainly()
  wait(1s)
  expect lines_in(tab, "Microliters")[3] == "1,618.1"
  age = age_shown(tab)
  wait(1s)
  expect age_shown(tab) != age and not is_paused(tab)

  tab.click("Start again")
  for rival in ["Oily", "Nobody"] { compare_with(tab, rival) }
  tab.click("Careful")
  expect chosen(tab) == "Microliters" and oil_lines(tab)[3] == "833.7"
  tab.reload()
  expect tab.browser_messages().is_empty() and chosen(tab) == "Percent"
}

test "keys change the unit on the way to another age, at the age that's shown" {
  set_time_limit(15m)
  tab = open_plainly()
  go_to_year(tab, 1)
  expect oil_lines(tab) == ["83%", "7%", "10%", "100%"]
  ask_for_year(tab, "300")
  wait(100ms)
  tab.focus("Percent")
  for key in ["tab", "tab", "enter"] { tab.press(key) }
  expect progress(tab) == "Getting to 300 years…" and age_shown(tab) == "12 months"
  expect oil_lines(tab)[0] == "1,346,403,930"

  let_it_arrive(tab)
  expect age_shown(tab) == "300 years" and oil_lines(tab)[0] == "1,023,771,457"
  expect tab.is_focused("Picoliters")
}

test "a blank canvas has no oil in any unit" {
  set_time_limit(15m)
  tab = open_plainly()
  tab.click("Blank")
  tab.click("Age it 300 years")
  wait(250ms)
  for (label, nought) in [("Percent", "0%"), ("Microliters", "0.0"), ("Picoliters", "0")] {
    expect lines_in(tab, label) == [nought, nought, nought, nought]
  }
}

test "the lines add up at 2 years, where the nearest figures would come to 101%" {
  set_time_limit(15m)
  tab = open_plainly()
  go_to_year(tab, 2)
  expect oil_lines(tab) == ["83%", "6%", "11%", "100%"]
  expect lines_in(tab, "Picoliters")[..3] == ["1,339,000,192", "107,345,913", "171,710,979"]
}

test "the page opens with all four lines in view in a window of 1280 by 800" {
  set_time_limit(15m)
  tab = open_undrawn(screen: laptop)
  expect tab.is_visible(css("#section"))
  lines = tab.bounding_boxes(css(".account dd"))
  expect lines.size == 4 and lines.all(line => line.y + line.height <= 800.0)
  expect tab.bounding_box(css("h1")).y > 0.0
}

test "a finger chooses the unit on a phone, where it all fits" {
  set_time_limit(15m)
  tab = open_phone(each(320, 360), 740, gpu: :missing)
  compare_with(tab, "Careful")
  for choice in Unit.all.reversed() {
    tab.tap(choice.label)
    expect chosen(tab) == choice.label
    expect not tab.overflows_horizontally(css("html, .account, .account *"))
  }
}

// ## The ledger's figures

test "the oil on the page adds up, as it leaves the paint for the air" {
  set_time_limit(15m)
  tab = open_plainly()
  tab.click("Picoliters")
  [paint, canvas, air, poured] = picoliters_shown(tab) else never
  expect paint + canvas + air == poured and paint > air > canvas > 0

  wait(3s)
  [later_paint, later_canvas, later_air, still_poured] = picoliters_shown(tab) else never
  expect later_paint + later_canvas + later_air == still_poured == poured
  expect later_paint < paint and later_air > air
}

test "each figure for oil is the ledger's, beside its own name" {
  set_time_limit(15m)
  tab = open_plainly()
  tab.click("Picoliters")
  expect tab.texts(css(".account dt"))
    == ["In the paint", "Soaked into the canvas", "Lost to the air", "Brushed on"]
  tally = swatches.painted(:estuary, :hasty).strata.oil.tally()
  expect picoliters_shown(tab) == [tally.paint, tally.canvas, tally.air, tally.poured]
}
