import test_tabs { BrowserTab, css, wait }
import ./visitor { age_shown, open_gallery, point, tap }

with test_tabs

// The easel, with the estuary paused at a few days old. Nothing is drawn, since that's slow.
fn open_easel() -> BrowserTab {
  tab = open_gallery()
  tab.set_gpu_drawing(false)
  wait(1s)
  tab.click("Pause")
  tab.click("Paint")
  tab
}

// Whether the picture has nothing to undo, and is still as old as it was.
fn is_untouched(tab: BrowserTab) -> Bool {
  has_no_steps = tab.is_disabled("Undo")
  tab.click("Age")
  wait(125ms)
  is_aged = age_shown(tab) != "0 days"
  tab.click("Paint")
  has_no_steps and is_aged
}

test "a click on the wall leaves the picture as old as it was" {
  set_time_limit(15m)
  tab = open_easel()
  tap(tab, -13.0, 80.0)
  expect is_untouched(tab)
  tap(tab, 13.0, 80.0)
  expect not is_untouched(tab)
}
