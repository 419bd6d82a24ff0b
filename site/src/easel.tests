import test_tabs { BrowserTab, css, wait }
import ./picture { Richness }
import ./visitor {
  age_shown, fetch_oil_brushed_on, finding, go_to_year, laptop, open_plainly, open_undrawn,
  picoliters_shown, point, tap,
}

with test_tabs

// The easel, with the estuary paused at a few days old.
fn open_easel() -> BrowserTab {
  tab = open_undrawn()
  wait(1s)
  tab.click("Pause")
  tab.click("Paint")
  tab
}

// Whether the picture has nothing to undo, and is still as old as it was.
fn is_untouched(tab: BrowserTab) -> Bool {
  has_no_steps = tab.is_disabled("Undo")
  tab.click("Age")
  wait(125ms)
  is_aged = age_shown(tab) != "0 days"
  tab.click("Paint")
  has_no_steps and is_aged
}

test "a look at the easel stops time, but doesn't turn it back" {
  set_time_limit(15m)
  tab = open_plainly()
  wait(3s)
  before = age_shown(tab)
  tab.click("Paint")
  wait(3s)
  tab.click("Age")
  expect age_shown(tab) == before
}

test "a click on the wall leaves the picture as old as it was" {
  set_time_limit(15m)
  tab = open_easel()
  tap(tab, -13.0, 80.0)
  expect is_untouched(tab)
  tap(tab, 13.0, 80.0)
  expect not is_untouched(tab)
}

test "the right button doesn't paint, and leaves the picture as old as it was" {
  set_time_limit(15m)
  tab = open_undrawn(screen: laptop)
  tab.click("Blank")
  tap(tab, 88.0, 66.0)
  tab.click("Age")
  go_to_year(tab, 300)
  tab.click("Paint")
  point(tab, 40.0, 40.0)
  tab.right_click(css("#painting"))
  tab.click("Age")
  wait(125ms)
  expect age_shown(tab) == "300 years"
}

// The brush is 8 mm wide, and the picture is 176 by 132. The misses come first, while it has an
// age.
test "a stroke is one step to undo if the brush touches the picture, and otherwise none" {
  set_time_limit(15m)
  tab = open_easel()
  strokes: List<(List<(F64, F64)>, Bool)> = [
    ([(-5.0, 60.0), (-5.0, 120.0)], false),
    ([(181.0, 60.0), (181.0, 20.0)], false),
    ([(120.0, -5.0), (170.0, -5.0)], false),
    ([(20.0, 137.0), (90.0, 137.0)], false),
    ([(-14.0, 125.0), (7.0, 146.0)], false),
    ([(-3.5, 135.5)], false),
    ([(-3.0, 60.0)], true),
    ([(-2.0, 134.0)], true),
    ([(-12.0, 80.0), (188.0, 80.0)], true),
    ([(-12.0, 80.0), (-12.0, 100.0), (30.0, 100.0), (60.0, 145.0), (90.0, 145.0)], true),
  ]

  for (path, is_on_picture) in strokes {
    point(tab, path[0].0, path[0].1)
    tab.pointer_down()
    for (x, y) in path[1..] { point(tab, x, y) }
    tab.pointer_up()
    if is_on_picture { tab.click("Undo") }
    expect if is_on_picture { tab.is_disabled("Undo") } else { is_untouched(tab) }
  }
}

// ## Fingers

test "a pinch at the easel zooms in, and leaves no paint" {
  set_time_limit(15m)
  (tab, canvas) = (open_easel(), css("#painting"))
  expect tab.is_disabled("Zoom out")
  tab.finger_down(canvas, 150.0, 150.0)
  tab.finger_down(canvas, 200.0, 150.0, finger: 2)
  tab.finger_move(canvas, 260.0, 150.0, finger: 2)
  tab.finger_up(finger: 2)
  tab.finger_up()
  expect tab.is_enabled("Zoom out")
  expect is_untouched(tab)
}

type Ending = first_lifts_first | first_lifts_last | interrupted

// One finger lands, and may slide by itself. Any others then land and slide.
fn touch(tab: BrowserTab, fingers: Int, slides_alone: Bool, ending: Ending) {
  canvas = css("#painting")
  tab.finger_down(canvas, 150.0, 150.0)
  tab.finger_move(canvas, 150.0, if slides_alone { 200.0 } else { 152.0 })
  for finger in 2..=fingers {
    tab.finger_down(canvas, 150.0 + 30.0 * F64(finger), 150.0, finger: finger)
    tab.finger_move(canvas, 150.0 + 35.0 * F64(finger), 150.0, finger: finger)
  }

  match ending {
    :first_lifts_first => for finger in 1..=fingers { tab.finger_up(finger: finger) }
    :first_lifts_last => for finger in reverse 1..=fingers { tab.finger_up(finger: finger) }
    :interrupted => tab.cancel_touch()
  }
}

test "fingers paint just when one of them taps or slides by itself" {
  set_time_limit(15m)
  tab = open_easel()
  for fingers in 1..=3 {
    for slides_alone in [false, true] {
      for ending in Ending.all {
        touch(tab, fingers, slides_alone, ending)
        is_tap = fingers == 1 and ending != :interrupted
        if is_tap or slides_alone { tab.click("Undo") }
        expect tab.is_disabled("Undo")
      }
    }
  }
}

// ## Nothing that she makes is lost

fn paint_stroke(tab: BrowserTab) {
  tab.press_in(css("#painting"), "down")
  tab.press_in(css("#painting"), "shift+right")
}

test "a blank canvas goes to the easel and has no oil, and Undo brings the picture back" {
  set_time_limit(15m)
  tab = open_plainly()
  tab.click("Picoliters")
  before = picoliters_shown(tab)[3]
  tab.click("Blank")
  expect tab.is_checked("Underpainting") and tab.is_disabled("Scrape this layer")
  tab.click("Age")
  wait(250ms)
  expect picoliters_shown(tab) == [0, 0, 0, 0] and finding(tab) == "Bare canvas."

  tab.click("Paint")
  tab.click("Undo")
  tab.click("Age")
  wait(250ms)
  expect picoliters_shown(tab)[3] == before and tab.attribute("Estuary", "aria-pressed") == "true"
}

test "her own habits can be brought back after she tries a painter's" {
  set_time_limit(15m)
  tab = open_plainly()
  tab.click("Paint")
  tab.type("Body oil", "41")
  tab.click("Careful")
  tab.click("Undo")
  expect tab.value("Body oil") == "41" and tab.value("Finish oil") == "28"
}

test "a slider's changes are one step, but habits that she has aged are kept" {
  set_time_limit(15m)
  tab = open_plainly()
  tab.click("Paint")
  for oil in ["50", "49"] { tab.type("Body oil", oil) }
  tab.click("Age")
  tab.click("Paint")
  tab.type("Body oil", "17")
  for oil in ["49", "55"] {
    tab.click("Undo")
    expect tab.value("Body oil") == oil
  }
}

test "a stroke can be brought back after one Undo too many" {
  set_time_limit(15m)
  tab = open_plainly()
  tab.click("Blank")
  paint_stroke(tab)
  tab.click("Undo")
  expect tab.is_disabled("Scrape this layer")
  tab.click("Redo")
  expect tab.is_enabled("Scrape this layer") and tab.is_disabled("Redo")
}

test "her picture can be brought back after a hundred strokes on another" {
  set_time_limit(15m)
  tab = open_plainly()
  tab.click("Blank")
  paint_stroke(tab)
  tab.click("Lemons")
  for _ in 0..100 { paint_stroke(tab) }
  for _ in 0..101 { tab.click("Undo") }
  expect tab.attribute("Blank", "aria-pressed") == "true" and tab.is_enabled("Scrape this layer")
}

test "a reload asks before it throws her picture away" {
  set_time_limit(15m)
  tab = open_plainly()
  tab.click("Blank")
  paint_stroke(tab)
  tab.reload()
  expect tab.browser_messages() == ["Leave site?"]
}

type Move =
  | stroke
  | scrape
  | take_up(Tier)
  | choose(Subject)
  | imitate(Manner)
  | set_oil(Tier, Richness)

fn make(tab: BrowserTab, move: Move) {
  match move {
    :stroke => paint_stroke(tab)
    :scrape => if tab.is_enabled("Scrape this layer") { tab.click("Scrape this layer") }
    :take_up(chosen) => tab.click(chosen.label)
    :choose(subject) => tab.click(subject.label)
    :imitate(chosen) => tab.click(chosen.label)
    :set_oil(chosen, oil) => tab.type("{chosen.label} oil", "{oil}")
  }
}

// The picture's name, the habits, and how much oil its strokes hold.
fn work_shown(tab: BrowserTab) -> (List<Text>, List<Text>, Int) {
  (
    tab.texts(css("[aria-label=Picture] [aria-pressed=true]")),
    tab.texts(css(".layer output")),
    fetch_oil_brushed_on(tab),
  )
}

test "whatever she does, Undo goes back through all of her work, and Redo comes forward again" (
  moves: [Move; 5],
) {
  set_time_limit(15m)
  tab = open_plainly()
  tab.click("Blank")
  var works: List<(List<Text>, List<Text>, Int)> = [work_shown(tab)]
  for k, move in moves {
    make(tab, move)

    // A run of changes to the layers' settings needn't be kept at each value on the way.
    is_passing = move is :set_oil(_, _)
      and moves[k + 1..].first_where(next => next is not :take_up(_)) is some(:set_oil(_, _))
    if not is_passing { works.push(work_shown(tab)) }
  }

  var shown = work_shown(tab)
  for (button, wanted) in [("Undo", works.reversed()), ("Redo", works)] {
    for work in wanted {
      while shown != work {
        tab.click(button)
        shown = work_shown(tab)
      }
    }
  }
}

test "leaving asks just when she has made something" (move: Move) {
  set_time_limit(15m)
  tab = open_plainly()
  tab.click("Paint")
  habits_before = tab.texts(css(".layer output"))
  make(tab, move)
  is_her_own = move is :stroke | :scrape
    or (move is :set_oil(_, _) and tab.texts(css(".layer output")) != habits_before)
  tab.reload()
  expect tab.browser_messages().is_empty() == not is_her_own
}

test "leaving asks once the notebook has paintings to compare" {
  set_time_limit(15m)
  tab = open_plainly()
  tab.click("Blank")
  tab.click("Age")
  painters = each(1, 2)
  for painter in ["Careful", "Oily"][..painters] {
    tab.click(painter)
    wait(51s)
  }

  tab.reload()
  expect tab.browser_messages().size == painters - 1
}
