import test_tabs { css, wait }
import ../visitor {
  age_shown, fetch_notes, go_to_year, notes_shown, open_plainly, picoliters_shown,
}

with test_tabs

test "the notebook is empty until a painting is old, and doesn't note a replay" {
  set_time_limit(15m)
  tab = open_plainly()
  tab.click("Notebook")
  expect tab.is_visible("Each painting is noted here when it's 300 years old.")
  tab.click("Close")

  tab.click("Blank")
  tab.click("Age")
  for _ in 0..2 {
    tab.click("Start again")
    wait(51s)
    expect age_shown(tab) == "300 years"
  }

  [note] = fetch_notes(tab) else never
  expect (note.picture, note.painter, note.cause) == ("Blank", "Hasty", "Nothing")
  expect (note.first_crack, note.cracks, note.width) == ("None", "0.0 m", "None")
  expect (note.wrinkled, note.oil_lost) == ("0%", "0%")
}

test "the notebook has one row for each picture and habits, and spells out her own" {
  set_time_limit(15m)
  tab = open_plainly()
  tab.click("Blank")
  tab.click("Age")
  for painter in ["Hasty", "Careful", "Hasty"] {
    tab.click(painter)
    wait(51s)
  }

  // A stroke makes it another picture, until it's undone.
  for change in [0, 1, 2] {
    tab.click("Paint")
    match change {
      0 => tab.press_in(css("#painting"), "shift+right")
      1 => tab.click("Undo")
      else => tab.type("Body dries for", "Half a year")
    }

    tab.click("Age")
    wait(51s)
  }

  expect fetch_notes(tab).map(note => note.painter) == [
    "Hasty",
    "Careful",
    "Hasty",
    "You 25%, 25 µm and a month; 55%, 90 µm and half a year; 28% and 50 µm",
  ]
}

test "a careful painter's estuary lasts 35 years, and then cracks from old age" {
  set_time_limit(15m)
  tab = open_plainly()
  tab.click("Picoliters")
  tab.click("Careful")
  wait(52s)
  [note] = fetch_notes(tab) else never
  expect (note.picture, note.painter, note.cause) == ("Estuary", "Careful", "Old age")
  expect (note.first_crack, note.cracks, note.width) == ("35 years", "16.7 m", "29 µm")
  [paint, canvas, air, poured] = picoliters_shown(tab) else never
  expect paint + canvas + air == poured == 833_693_488
}

test "a click on Width sorts the notebook by it, and another click reverses that" {
  set_time_limit(15m)
  tab = open_plainly()
  for painter in ["Hasty", "Careful", "Reckless"] {
    tab.click(painter)
    go_to_year(tab, 300)
  }

  tab.click("Notebook")
  [hasty, careful, reckless] = notes_shown(tab) else never
  expect [hasty, careful, reckless].map(note => (note.painter, note.width))
    == [("Hasty", "51 µm"), ("Careful", "29 µm"), ("Reckless", "109 µm")]
  tab.click("Width")
  expect notes_shown(tab) == [careful, hasty, reckless]
  tab.click("Width")
  expect notes_shown(tab) == [reckless, hasty, careful]
}
