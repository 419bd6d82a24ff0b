// The cross-section on the page. inspector.tests tries its words without one.
import test_tabs { BrowserTab, TestColor, css, wait }
import ../visitor {
  age_shown, fetch_notes, finding, inspect_at, laptop, layers_listed, let_pass, open_gallery,
  open_plainly, open_undrawn, pixels_a_millimeter, point, section_said, tap,
}

with test_tabs

test "the page opens on lean over fat, with the figures that it listed at 0 days" {
  set_time_limit(15m)
  tab = open_plainly()
  expect age_shown(tab) == "0 days"
  [finish, body, ..] = section_said(tab) else never
  expect layers_listed(tab) == ["Finish", "Body", "Underpainting"]
  expect finish.contains("28% oil") and body.contains("54% oil")

  wait(5s)
  expect finding(tab) == "Lean over fat, after 14 days."
  expect tab.has_text(css(".finding"), "the finish had 28% oil, and the body under it had 54%")
}

test "the cross-section stays on the crack that it found, while others open round it" {
  set_time_limit(15m)
  tab = open_plainly()
  wait(5s)
  (words, figures) = (tab.texts(css(".finding")), tab.texts(css(".figures")))
  expect finding(tab) == "Lean over fat, after 14 days."
  wait(25s)
  expect tab.texts(css(".finding")) == words and tab.texts(css(".figures")) == figures
}

test "a thin stroke is paint all the way down, and the canvas beside it is bare" {
  set_time_limit(15m)
  tab = open_gallery()
  tab.set_gpu_drawing(false)
  tab.click("Slow")
  tab.click("Blank")
  tab.type("Width", "2")
  point(tab, 119.0, 20.0)
  tab.pointer_down()
  point(tab, 119.0, 110.0)
  tab.pointer_up()
  tab.click("Age")
  wait(125ms)
  tab.click("Pause")
  expect age_shown(tab) == "0 days"

  for k in 0..20 {
    tap(tab, 119.0, 25.0 + 4.0 * F64(k))
    wait(125ms)
    expect layers_listed(tab) == ["Underpainting"]
    expect finding(tab) == "No crack here yet." and tab.count(css(".figures")) == 1
  }

  tap(tab, 60.0, 60.0)
  wait(125ms)
  expect tab.texts(css(".finding")) == ["Bare canvas. There's no paint here to crack."]
  expect layers_listed(tab).is_empty() and tab.count(css(".figures")) == 0
}

test "a click on a crack finds it, however closely it's seen on a large screen" {
  set_time_limit(15m)
  (tab, canvas) = (open_undrawn(), css("#painting"))
  tab.resize(2560, 1440)
  wait(5250ms)
  tab.click("Pause")

  for _ in 0..3 { tab.click("Zoom in") }
  expect tab.is_disabled("Zoom in")

  // A crack in the right cloud is drawn through (135.24, 27.67), so that's dragged to the middle.
  view = tab.bounding_box(canvas)
  (x, y, pixels_a_mm) = (view.width / 2.0, view.height / 2.0, 7.0 * pixels_a_millimeter(view))
  (dx, dy) = ((88.0 - 135.24) * pixels_a_mm, (66.0 - 27.67) * pixels_a_mm)
  for _ in 0..4 {
    tab.point_at(canvas, x, y)
    tab.pointer_down()
    tab.point_at(canvas, x + dx / 4.0, y + dy / 4.0)
    tab.pointer_up()
  }

  tab.point_at(canvas, x, y)
  tab.pointer_down()
  tab.pointer_up()
  wait(125ms)
  expect finding(tab) == "Lean over fat, after 16 days."
}

// ## As it's drawn

// The cross-section's color, `x` pixels right of the joint and `y` below the top of its canvas.
fn section_color(tab: BrowserTab, x: F64, y: F64) -> TestColor {
  tab.color_at(css("#section"), tab.bounding_box(css("#section")).width / 2.0 + x, y)
}

// Where there's no paint, the cross-section shows the resin that it's set in.
fn is_resin(seen: TestColor) -> Bool { 35 < seen.r < 43 and 44 < seen.g < 52 and 57 < seen.b < 65 }

test "a click on a crack explains it, and a click on whole paint says so" {
  set_time_limit(15m)
  tab = open_gallery()
  expect finding(tab) == "No crack here yet."
  let_pass(tab, 12s)
  tab.click("Pause")

  inspect_at(tab, 30.0, 50.0)
  expect finding(tab) == "No crack here yet."
  expect layers_listed(tab) == ["Body", "Underpainting"]
  expect not is_resin(section_color(tab, 0.0, 42.0))

  inspect_at(tab, 158.0, 28.0)
  expect finding(tab).starts_with("Lean over fat, after")
  expect layers_listed(tab) == ["Finish", "Body", "Underpainting"]

  // The crack goes through the finish, and stops at the purple layer under it.
  expect is_resin(section_color(tab, 0.0, 40.0)) and not is_resin(section_color(tab, 60.0, 40.0))
  under = section_color(tab, 0.0, 75.0)
  expect under.r > under.g and under.b > under.g and not is_resin(under)
  expect tab.has_text(css(".finding"), "the finish had 28% oil, and the body under it had 54%.")
  figures = tab.texts(css(".figures")).join("").words().list()
  percents = figures.filter_map(word => word.cut('%').0.to_float())
  expect percents[0] > percents[1] > 0.5
}

test "a crack in young paint is put down to its neighbors, and goes down into the body" {
  set_time_limit(15m)
  tab = open_gallery()
  let_pass(tab, 3s)
  tab.click("Pause")
  inspect_at(tab, 28.6, 24.5)
  expect finding(tab) == "Pulled by its neighbors, after 9 days."
  expect tab.has_text(css(".figures"), "0.9937% exceeded its strength of 0.9838%")
  expect layers_listed(tab) == ["Finish", "Body", "Underpainting"]
  expect is_resin(section_color(tab, 2.0, 80.0)) and not is_resin(section_color(tab, 60.0, 80.0))
}

test "madder on lead white that had two years to dry is softened by wet oil" {
  set_time_limit(15m)
  tab = open_undrawn(screen: laptop)

  // The cracks in a spot depend on just where it falls.
  (x, y) = (85.761, 60.738)
  tab.click("Blank")
  tab.type("Width", "40")
  tab.type("Underpainting dries for", "Two years")
  for (tier, pigment, oil, depth) in [
    ("Underpainting", "Lead white", "24", "60"),
    ("Body", "Madder lake", "50", "180"),
  ] {
    tab.click(tier)
    tab.click(pigment)
    tab.type("{tier} oil", oil)
    tab.type("{tier} depth", depth)
    wait(125ms)
    tap(tab, x, y)
  }

  tab.click("Age it 300 years")
  wait(52s)
  tap(tab, x, y)
  wait(125ms)
  expect age_shown(tab) == "300 years"
  expect tab.has_text(css(".figures"), "0.7805% exceeded its strength of 0.7724%")
  expect finding(tab) == "Softened by wet oil, after 85 years."
  expect tab.has_text(
    css(".finding"),
    "the underpainting was hard, but wet oil soaked in afterward",
  )

  // The crack goes through the madder, and stops at the white.
  tab.resize(412, 1400)
  let_pass(tab, 0s)
  expect is_resin(section_color(tab, 0.0, 45.0)) and not is_resin(section_color(tab, 60.0, 45.0))
  for across in -20..=20 { expect section_color(tab, F64(across), 95.0).g > 100 }

  expect fetch_notes(tab)[0].cause == "Softened by wet oil"
}
