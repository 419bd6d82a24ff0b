import test_tabs { BrowserTab, css, wait }
import ../visitor {
  drag_lamp, fetch_oil_brushed_on, finding, go_to_year, laptop, layers_listed, middle_of,
  open_plainly, open_undrawn, picoliters_shown, pixel_at, point, section_said, tap,
}

with test_tabs

fn press_keys(tab: BrowserTab, key: Str, times: Int = 1) {
  for _ in 0..times { tab.press_in(css("#painting"), key) }
}

test "the keyboard alone can paint a stroke, and cut a section through it" {
  set_time_limit(15m)
  tab = open_plainly()
  tab.press_in("Blank", "enter")
  press_keys(tab, "shift+right", times: 5)
  tab.press_in("Age it 300 years", "enter")
  wait(125ms)
  tab.press_in("Picoliters", "enter")
  expect picoliters_shown(tab)[3] > 0

  // From (148, 23), where the cross-section begins, to (104, 67).
  for key in ["left", "down"] { press_keys(tab, key, times: 11) }
  wait(125ms)
  expect layers_listed(tab) == ["Underpainting"]
  press_keys(tab, "up", times: 3)
  wait(125ms)
  expect layers_listed(tab).is_empty() and finding(tab) == "Bare canvas."
}

test "keys paint what the mouse does along the same path, and nothing while Shift is up" {
  set_time_limit(15m)
  tab = open_undrawn()
  tab.click("Blank")
  for (key, dx, dy) in [
    ("right", 4.0, 0.0), ("left", -4.0, 0.0), ("down", 0.0, 4.0), ("up", 0.0, -4.0),
  ] {
    point(tab, 88.0 + 2.0 * dx, 66.0 + 2.0 * dy)
    tab.pointer_down()
    point(tab, 88.0 + 5.0 * dx, 66.0 + 5.0 * dy)
    tab.pointer_up()
    by_mouse = fetch_oil_brushed_on(tab)
    tab.click("Undo")

    press_keys(tab, key, times: 2)
    press_keys(tab, "shift+{key}", times: 3)
    press_keys(tab, key, times: 2)
    expect fetch_oil_brushed_on(tab) == by_mouse > 0
    tab.click("Undo")
    expect tab.is_disabled("Scrape this layer")
  }
}

test "keys reach the picture's corners in a close view, which follows them" {
  set_time_limit(15m)
  tab = open_undrawn()
  tab.click("Blank")
  tab.type("Width", "40")
  tap(tab, 176.0, 0.0)
  tab.click("Body")
  tap(tab, 0.0, 132.0)
  tab.click("Age")
  tab.click("Zoom in")

  for (keys, layer, x, y) in [
    (["right", "up"], "Underpainting", 350.0, 60.0),
    (["left", "down"], "Body", 60.0, 265.0),
  ] {
    for key in keys { press_keys(tab, key, times: 90) }
    wait(125ms)
    expect layers_listed(tab) == [layer]

    // That corner of the view now shows that corner of the picture.
    tab.point_at(css("#painting"), x, y)
    tab.pointer_down()
    tab.pointer_up()
    wait(125ms)
    expect layers_listed(tab) == [layer]
  }
}

test "a stroke by keys ends when the mouse moves, or the canvas loses the focus" {
  set_time_limit(15m)
  tab = open_undrawn()
  tab.click("Blank")
  point(tab, 60.0, 60.0)
  press_keys(tab, "shift+right")
  one_step = fetch_oil_brushed_on(tab)
  tab.click("Undo")

  point(tab, 60.0, 60.0)
  press_keys(tab, "shift+right")
  point(tab, 20.0, 20.0)
  expect fetch_oil_brushed_on(tab) == one_step

  press_keys(tab, "shift+down")
  tab.focus("Width")
  press_keys(tab, "shift+down")
  for _ in 0..2 { tab.click("Undo") }
  expect fetch_oil_brushed_on(tab) == one_step
}

test "an arrow steps from where the cross-section began or was clicked, and not from the mouse" {
  set_time_limit(15m)
  tab = open_undrawn(screen: laptop)
  go_to_year(tab, 100)
  wait(125ms)
  press_keys(tab, "right")
  at_first = section_said(tab)
  tap(tab, 152.0, 23.0)
  expect section_said(tab) == at_first

  for is_on_picture in [false, true] {
    tap(tab, 148.0, 23.0)
    expect section_said(tab) != at_first
    if is_on_picture { point(tab, 20.0, 100.0) } else { tab.hover(css("h1")) }
    tab.press("right")
    expect section_said(tab) == at_first
  }
}

type Choice = click | finger | arrow
type Detour = stay | hover | leave | click_frame | move_brush

test "however a place was chosen and whatever came between, an arrow is one step from it" {
  set_time_limit(15m)
  tab = open_undrawn()
  go_to_year(tab, 1)
  arrows = [("left", -4.0, 0.0), ("right", 4.0, 0.0), ("up", 0.0, -4.0), ("down", 0.0, 4.0)]
  for choice in Choice.all {
    for k, detour in Detour.all {
      (x, y) = (130.0 + 5.0 * F64(k), 20.0 + 5.0 * F64(Int(choice)))
      match choice {
        :click => tap(tab, x, y)
        :finger => {
          (across, down) = pixel_at(tab, x, y)
          tab.finger_down(css("#painting"), across, down)
          tab.finger_up()
        }
        :arrow => {
          tap(tab, x - 4.0, y)
          press_keys(tab, "right")
        }
      }

      chosen = section_said(tab)
      match detour {
        :stay => {}
        :hover => point(tab, 20.0, 100.0)
        :leave => tab.hover(css("h1"))
        :click_frame => tap(tab, -5.0, 60.0)
        :move_brush => {
          tab.click("Paint")
          press_keys(tab, "down")
          tab.click("Age")
        }
      }

      (key, dx, dy) = arrows[(k + Int(choice)) % 4]
      press_keys(tab, key)
      stepped = section_said(tab)
      tap(tab, x + dx, y + dy)
      expect section_said(tab) == stepped and stepped != chosen
    }
  }
}

// ## What leaves the cross-section alone

test "an arrow with Ctrl or Alt, the lamp's arrows and a drag of the view don't move it" {
  set_time_limit(15m)
  tab = open_undrawn(screen: laptop)
  go_to_year(tab, 100)
  tap(tab, 148.0, 23.0)
  clicked = section_said(tab)
  expect finding(tab) == "Lean over fat, after 19 days."
  for key in ["ctrl+right", "alt+down"] {
    press_keys(tab, key)
    expect section_said(tab) == clicked
  }

  press_keys(tab, "right")
  stepped = section_said(tab)
  expect finding(tab) == "Lean over fat, after 18 days."

  drag_lamp(tab, pixel_at(tab, 88.0, 66.0), false)
  (x, y) = middle_of(tab, "Lamp")
  for key in ["right", "right", "down"] { tab.press_in("Lamp", key) }
  (new_x, new_y) = middle_of(tab, "Lamp")
  expect ((new_x - x).round(), (new_y - y).round()) == (60.0, 30.0)
  expect section_said(tab) == stepped

  for _ in 0..2 { tab.click("Zoom in") }
  point(tab, 40.0, 40.0)
  tab.pointer_down()
  point(tab, 70.0, 55.0)
  tab.pointer_up()
  expect section_said(tab) == stepped

  tab.click("Show all")
  expect tab.is_disabled("Zoom out")
  tap(tab, 148.0, 23.0)
  expect finding(tab) == "Lean over fat, after 19 days."
  expect tab.texts(css(".figures")) == ["A strain of 1.3168% exceeded its strength of 1.2974%."]
}
