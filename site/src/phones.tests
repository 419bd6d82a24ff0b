// The page on small screens.
import test_tabs { BoundingBox, BrowserTab, css }
import ./visitor { Screen, compare_with, open_phone, open_plainly }

with test_tabs

test "the page fits a phone, and says so if it has no GPU" {
  set_time_limit(15m)
  tab = open_plainly()
  tab.resize(360, 740)
  expect tab.is_visible("This page needs WebGPU to show the painting.")
  expect not tab.overflows_horizontally(css("html"))
}

fn is_on(screen: Screen, box: BoundingBox) -> Bool {
  -0.5 < box.x
    and box.x + box.width < F64(screen.width) + 0.5
    and -0.5 < box.y
    and box.y + box.height < F64(screen.height) + 0.5
}

// Scrolls by a finger at the right edge, well clear of the picture if there's room. Returns whether
// the page moved.
fn swipe(tab: BrowserTab, screen: Screen, is_onward: Bool) -> Bool {
  (page, picture) = (tab.bounding_box(css("main")), tab.bounding_box(css("#painting")))
  (x, bottom) = (F64(screen.width - 2), F64(screen.height - 4))
  top = if picture.width < x { 4.0 } else { (picture.y + picture.height + 30.0).clamp(4.0, bottom) }
  (from, to) = if is_onward { (bottom, 100.0) } else { (top, bottom) }
  before = tab.bounding_box(css("h1"))
  tab.finger_down(css("main"), x, from - page.y)
  tab.finger_move(css("main"), x, to - page.y)
  tab.finger_up()
  tab.bounding_box(css("h1")) != before
}

fn swipe_to(tab: BrowserTab, screen: Screen, target: Str) {
  while not is_on(screen, tab.bounding_box(target)) {
    expect swipe(tab, screen, tab.bounding_box(target).y > 0.0)
  }
}

test "on a phone held sideways, a finger can pause, compare, read the oil and paint" {
  set_time_limit(15m)
  (width, height) = each((667, 375), (740, 360), (568, 320))
  (tab, screen, canvas) = (open_phone(width, height), Screen { width, height }, css("#painting"))
  expect is_on(screen, tab.bounding_box(canvas))
  swipe_to(tab, screen, "Pause")
  tab.tap("Pause")
  swipe_to(tab, screen, "Compare with")
  compare_with(tab, "Careful")
  swipe_to(tab, screen, css(".account .left dd.total"))
  expect tab.is_visible("Play") and tab.texts(css(".account dd.total")) == ["100%", "100%"]

  for choice in ["Paint", "Vermilion"] {
    swipe_to(tab, screen, choice)
    tab.tap(choice)
  }

  swipe_to(tab, screen, canvas)
  expect tab.is_disabled("Undo") and tab.has_text(css(".pigment"), "Vermilion")
  tab.finger_down(canvas, 100.0, 150.0)
  tab.finger_move(canvas, 160.0, 170.0)
  tab.finger_up()
  expect tab.is_enabled("Undo")
}

// The sizes are on both sides of each place where the layout changes. The phone is turned from one
// to the next.
test "on any screen the whole picture fits, and swipes go to every control and back" {
  set_time_limit(15m)
  tab = open_phone(375, 667)
  tab.tap("Pause")
  if each(true, false) { compare_with(tab, "Careful") } else { tab.tap("Paint") }
  controls = css("button:not(.lamp), input, select, .account dd")
  for (width, height) in [
    (320, 320), (400, 320), (559, 375), (560, 320), (760, 600), (600, 620), (761, 320), (360, 740),
  ] {
    screen = Screen { width, height }
    tab.resize(width, height)
    while swipe(tab, screen, false) {}
    picture = tab.bounding_box(css("#painting"))
    expect is_on(screen, picture) and picture.height > 120.0

    var is_seen = tab.bounding_boxes(controls).map(box => is_on(screen, box))
    while is_seen.has(false) {
      expect swipe(tab, screen, true)
      for k, box in tab.bounding_boxes(controls) { is_seen[k] = is_seen[k] or is_on(screen, box) }
    }
  }
}

test "an upright phone's picture is as wide as the screen" {
  set_time_limit(15m)
  (width, height) = each((320, 480), (375, 667))
  picture = open_phone(width, height).bounding_box(css("#painting"))
  expect picture.width == F64(width) and (picture.height - F64(width) * 162.0 / 206.0).abs() < 0.1
}
