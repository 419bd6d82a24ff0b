import test_tabs { BrowserTab, TestColor, css, wait }
import ../visitor {
  colors_from, compare_with, go_to_year, let_pass, open_gallery, open_undrawn, point, roughness,
  tap,
}

with test_tabs

// Hasty cracks both clouds within a year. The right one has the cross-section's ring.
fn clouds(tab: BrowserTab) -> [List<TestColor>; 2] {
  wait(125ms)
  [colors_from(tab, 20.0, 24.0, 6), colors_from(tab, 140.0, 23.0, 6)]
}

test "each side of the divider is drawn as its painter's picture is alone, by any route" {
  set_time_limit(60m)
  tab = open_gallery()
  tap(tab, 88.0, 120.0)
  tab.click("Careful")
  go_to_year(tab, 30)
  careful = clouds(tab)
  tab.click("Hasty")
  go_to_year(tab, 30)
  hasty = clouds(tab)
  for k in 0..2 { expect roughness(hasty[k]) > roughness(careful[k]) + 10 }

  compare_with(tab, "Careful")
  expect clouds(tab) == [hasty[0], careful[1]]
  expect tab.texts(css(".seam .name")) == ["Hasty", "Careful"]

  tab.set_gpu_drawing(false)
  for year in [300, 1, 100, 0, 30] {
    go_to_year(tab, year)
    wait(125ms)
  }

  tab.set_gpu_drawing(true)
  expect clouds(tab) == [hasty[0], careful[1]]
  tab.press_in("Divider", "home")
  expect clouds(tab) == careful
  tab.press_in("Divider", "end")
  expect clouds(tab) == hasty
}

fn through_each_lens(tab: BrowserTab) -> List<[List<TestColor>; 2]> {
  var seen = List<[List<TestColor>; 2]>()
  for lens in ["Lamplight", "Oil", "Strain", "When new"] {
    tab.click(lens)
    seen.push(clouds(tab))
  }

  seen
}

test "beside its twin, the picture is just as it was under each lens" {
  set_time_limit(15m)
  tab = open_gallery()
  let_pass(tab, 5s)
  tab.click("Pause")
  alone = through_each_lens(tab)
  expect Set.of(alone).size == 4
  compare_with(tab, "Hasty")
  expect through_each_lens(tab) == alone
}

test "the easel shows only her own painting" {
  set_time_limit(15m)
  tab = open_gallery()
  tab.click("Pause")
  tab.click("Paint")
  alone = clouds(tab)
  tab.click("Age")
  compare_with(tab, "Stingy")
  wait(125ms)
  expect tab.is_visible("Divider")
  tab.click("Paint")
  expect clouds(tab) == alone and tab.count(css(".seam")) == 0
}

fn cuts(tab: BrowserTab) -> List<Text> { tab.texts(css(".finding strong, .figures")) }

test "a click cuts both paintings, and each keeps to its crack at any age" {
  set_time_limit(15m)
  tab = open_undrawn()
  compare_with(tab, "Careful")
  go_to_year(tab, 300)
  for (x, y) in [(30.0, 100.0), (148.0, 23.0)] { tap(tab, x, y) }
  [hasty, its_figures, careful, other_figures] = cuts(tab) else never
  expect hasty == "Lean over fat, after 19 days." and careful == "Old age, after 121 years."
  expect its_figures == "A strain of 1.3168% exceeded its strength of 1.2974%."
  expect other_figures.starts_with("A strain of 0.8435% exceeded its strength of 0.6322%.")

  go_to_year(tab, 30)
  expect cuts(tab) == [
    hasty,
    its_figures,
    "No crack here yet.",
    "Its strain is 0.4404%, and its strength is 0.9863%.",
  ]
  go_to_year(tab, 130)
  expect cuts(tab) == [hasty, its_figures, careful, other_figures]

  tab.resize(1280, 800)
  for target in [".inspector canvas", ".figures"] {
    [left, right] = tab.bounding_boxes(css(target)) else never
    expect left.x + left.width <= right.x and right.x + right.width <= 1280.0
    expect [left, right].all(box => box.y > 0.0 and box.y + box.height <= 800.0)
  }

  tab.resize(360, 740)
  expect not tab.overflows_horizontally(css("html"))
  expect not tab.overflows_horizontally(css(".comparison *"))
}

test "each cross-section is drawn from its own painting" {
  set_time_limit(15m)
  tab = open_gallery()
  tab.click("Pause")
  compare_with(tab, "Stingy")
  wait(250ms)

  // Stingy's paint is too thin to reach this high, where there's only the dark resin.
  expect tab.color_at(css("#section"), 30.0, 24.0).b > 100
  expect tab.color_at(css("#other-section"), 30.0, 24.0).b < 65
}

// ## Moving it

fn open_pair() -> BrowserTab {
  tab = open_undrawn()
  go_to_year(tab, 1)
  compare_with(tab, "Reckless")
  wait(125ms)
  tab
}

fn divider_x(tab: BrowserTab) -> F64 {
  box = tab.bounding_box("Divider")
  (box.x + box.width / 2.0).round()
}

type Means = mouse | finger | keys

fn slide(tab: BrowserTab, means: Means, pixels: F64) {
  canvas = css("#painting")
  from = divider_x(tab)

  // It's held by the side that's in sight, and then the pointer can't leave the window.
  grip = if from == 0.0 or (pixels < 0.0 and from < 400.0) { 18.0 } else { 14.0 }
  to = (from + grip - 16.0 + pixels).clamp(0.0, 411.0)
  match means {
    :mouse => {
      tab.point_at("Divider", grip, 200.0)
      tab.pointer_down()
      tab.point_at(canvas, to, 200.0)
      tab.pointer_up()
    }
    :finger => {
      tab.finger_down("Divider", grip, 200.0)
      tab.finger_move(canvas, to, 200.0)
      tab.finger_up()
    }
    :keys => for _ in 0..(pixels.abs() / 16.0).to_int_clamped(0, 99) {
      tab.press_in("Divider", if pixels < 0.0 { "left" } else { "right" })
    }
  }
}

test "the divider goes to either edge, and moves neither the view nor the cross-section" {
  set_time_limit(15m)
  tab = open_pair()
  tab.click("Zoom in")
  expect divider_x(tab) == 206.0
  tap(tab, 150.0, 10.0)
  cut = tab.texts(css(".inspector .half"))
  for means in Means.all {
    for (pixels, x) in [(-224.0, 0.0), (160.0, 160.0), (272.0, 412.0), (-208.0, 204.0)] {
      slide(tab, means, pixels)
      expect divider_x(tab) == x and tab.texts(css(".inspector .half")) == cut
    }
  }

  tap(tab, 150.0, 10.0)
  expect tab.texts(css(".inspector .half")) == cut
}

test "the divider stays put as she pans or changes the rival, and a new one starts in the middle" {
  set_time_limit(15m)
  tab = open_pair()
  slide(tab, :keys, 32.0)
  tab.scroll_by("Divider", 0.0, -300.0)
  expect tab.is_enabled("Zoom out")
  point(tab, 40.0, 60.0)
  tab.pointer_down()
  point(tab, 160.0, 80.0)
  tab.pointer_up()
  compare_with(tab, "Oily")
  expect divider_x(tab) == 238.0

  for choice in ["Nobody", "Oily"] { compare_with(tab, choice) }
  expect divider_x(tab) == 206.0
}

test "a click or a tap on the divider cuts the picture under it" {
  set_time_limit(15m)
  tab = open_pair()
  for (y, by_finger) in [(100.0, false), (240.0, true)] {
    before = tab.texts(css(".inspector .half"))
    if by_finger {
      tab.finger_down("Divider", 16.0, y)
      tab.finger_up()
    } else {
      tab.point_at("Divider", 16.0, y)
      tab.pointer_down()
      tab.pointer_up()
    }

    cut = tab.texts(css(".inspector .half"))
    expect cut != before and divider_x(tab) == 206.0

    slide(tab, :keys, 48.0)
    tab.point_at(css("#painting"), 206.0, y)
    tab.pointer_down()
    tab.pointer_up()
    expect tab.texts(css(".inspector .half")) == cut
    slide(tab, :keys, -48.0)
  }
}
