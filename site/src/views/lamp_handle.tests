import test_tabs { BrowserTab, css, wait }
import ../visitor { drag_lamp, laptop, middle_of, open_phone, open_undrawn }

with test_tabs

const zoom_buttons = ["Zoom in", "Zoom out", "Show all"]

fn expect_lamp_follows(tab: BrowserTab, by_finger: Bool) {
  drag_lamp(tab, (90.0, 60.0), by_finger)
  (x, y) = middle_of(tab, "Lamp")
  expect (x - 90.0).abs() < 1.5 and (y - 60.0).abs() < 1.5
}

test "a lamp that's dropped on a zoom button or in a corner comes back, and the buttons work" {
  set_time_limit(15m)
  by_finger = each(false, true)
  tab = if by_finger { open_phone(375, 667) } else { open_undrawn(screen: laptop) }
  tab.click("Pause")
  wait(125ms)
  view = tab.bounding_box(css("#painting"))
  (right, bottom) = (view.width - 1.0, view.height - 1.0)
  corners = [(0.0, 0.0), (right, 0.0), (0.0, bottom), (right, bottom)]
  for spot in zoom_buttons.map(button => middle_of(tab, button)) + corners {
    drag_lamp(tab, spot, by_finger)
    for button in zoom_buttons[..2] {
      if by_finger { tab.tap(button) } else { tab.click(button) }
      expect tab.is_enabled("Zoom out") == (button == "Zoom in")
    }

    expect_lamp_follows(tab, by_finger)
  }
}

test "wherever the lamp is left, and however the phone is turned, it's clear of every control" {
  set_time_limit(15m)
  (width, height) = each((844, 390), (375, 667), (320, 568))
  tab = open_phone(width, height)
  tab.tap("Pause")
  for across in [0.0, 0.6, 0.75, 0.9, 1.0] {
    for down in [0.0, 0.8, 0.9, 1.0] {
      view = tab.bounding_box(css("#painting"))
      drag_lamp(tab, ((view.width - 1.0) * across, (view.height - 1.0) * down), false)
      for (turned_width, turned_height) in [(height, width), (width, height)] {
        tab.resize(turned_width, turned_height)
        wait(125ms)
        box = tab.bounding_box("Lamp")
        controls = tab.bounding_boxes(css(".stage button:not(.lamp), .centuries"))
        expect controls.size == 4 and not controls.any(control => control.overlaps(box))
        tab.point_at("Lamp", 19.0, 19.0)
      }

      expect_lamp_follows(tab, false)
    }
  }
}
