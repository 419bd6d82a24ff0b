import test_tabs { BrowserTab, css, wait }
import ../visitor {
  age_shown, ask_for_year, finding, go_to_year, is_paused, let_it_arrive, open_plainly,
  picoliters_shown, progress,
}

with test_tabs

const slider = "Three centuries"

test "time can be paused, slowed and started again" {
  set_time_limit(15m)
  tab = open_plainly()
  wait(3s)
  tab.click("Pause")
  paused_at = age_shown(tab)
  wait(2s)
  expect age_shown(tab) == paused_at and paused_at != "0 days"

  tab.click("Slow")
  tab.click("Start again")
  expect age_shown(tab) == "0 days"
  wait(3s)
  expect age_shown(tab) == "2 days"
}

test "a year pauses at its first step, forward or back, and Play goes on from there" {
  set_time_limit(15m)
  tab = open_plainly()
  tab.click("Picoliters")
  for year in [30, 100, 30] {
    go_to_year(tab, year)
    wait(1s)
    expect age_shown(tab) == "{year} years" and is_paused(tab)
  }

  expect tab.value(slider) == "621" and tab.attribute(slider, "aria-valuetext") == "30 years"
  expect picoliters_shown(tab)[..3] == [1_233_275_886, 98_862_134, 285_919_064]
  tab.click("Play")
  wait(1s)
  expect 630 < (tab.value(slider).to_int() else never) <= 645
}

test "anything but a year from 0 to 300 is refused, and time goes on as it was" {
  set_time_limit(15m)
  tab = open_plainly()
  for typed in ["301", "-1", "2.5", "soon", ""] {
    before = tab.value(slider).to_int() else never
    ask_for_year(tab, typed)
    expect tab.is_visible("Type a whole number from 0 to 300.") and progress(tab) == ""
    wait(500ms)
    expect not is_paused(tab) and before < (tab.value(slider).to_int() else never) <= before + 15
  }

  go_to_year(tab, 0)
  expect age_shown(tab) == "0 days" and tab.count(css(".year p")) == 0
}

test "the latest request wins, and the page answers at its old age meanwhile" {
  set_time_limit(15m)
  tab = open_plainly()
  tab.click("Picoliters")
  go_to_year(tab, 1)
  (oil, words) = (picoliters_shown(tab), finding(tab))
  ask_for_year(tab, "300")
  wait(100ms)
  tab.press_in(css("#painting"), "down")
  wait(10ms)
  expect progress(tab) == "Getting to 300 years…" and finding(tab) != words
  expect age_shown(tab) == "12 months" and picoliters_shown(tab) == oil

  go_to_year(tab, 10)
  wait(2s)
  expect age_shown(tab) == "10 years"
    and is_paused(tab)
    and picoliters_shown(tab)[0] == 1_298_045_865
  tab.click("Notebook")
  expect tab.is_visible("Each painting is noted here when it's 300 years old.")
}

test "a new start, or a new picture, overrules a year that's still on its way" {
  set_time_limit(15m)
  tab = open_plainly()
  ask_for_year(tab, "300")
  wait(250ms)
  tab.click(each("Start again", "Careful"))
  wait(10ms)
  expect age_shown(tab) == "0 days" and not is_paused(tab) and progress(tab) == ""
}

test "each arrow key moves one step, however quickly they come" {
  set_time_limit(15m)
  tab = open_plainly()
  tab.click("Picoliters")
  tab.type(slider, "100")
  let_it_arrive(tab)
  oil = picoliters_shown(tab)
  for (key, step) in [("left", "97"), ("right", "100")] {
    for _ in 0..3 { tab.press_in(slider, key) }
    let_it_arrive(tab)
    expect tab.value(slider) == step and is_paused(tab)
    expect (picoliters_shown(tab) == oil) == (step == "100")
  }
}

fn drag_slider(tab: BrowserTab, to_share: F64, by_finger: Bool) {
  track = tab.bounding_box(slider)
  (x, y) = (track.width * to_share, track.height / 2.0)
  if by_finger {
    tab.finger_down(slider, 9.0, y)
    tab.finger_move(slider, x, y)
    tab.finger_up()
  } else {
    tab.point_at(slider, 9.0, y)
    tab.pointer_down()
    tab.point_at(slider, x, y)
    tab.pointer_up()
  }
}

test "the slider follows a pointer, or a finger on a phone" {
  set_time_limit(15m)
  (tab, is_phone) = (open_plainly(), each(false, true))
  if is_phone { tab.resize(360, 740) }
  drag_slider(tab, 0.5, is_phone)
  let_it_arrive(tab)
  expect is_paused(tab) and 595 < (tab.value(slider).to_int() else never) < 605
  expect age_shown(tab) == tab.attribute(slider, "aria-valuetext")
}
