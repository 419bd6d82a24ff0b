// Steps and questions for the tests that open the page.
import test_tabs { BrowserTab, becomes_true, css, open_blank_tab, open_tab, wait }

// The canvas is two pixels to the millimeter, and the picture begins 30 pixels in.
pub fn open_gallery() -> BrowserTab {
  tab = open_blank_tab()
  tab.add_gpu()
  tab.resize(412, 1400)
  tab.set_frame_rate(8)
  tab.visit("/")
  let_pass(tab, 125ms)
  tab.press_in("Lamp", "up")
  tab
}

// The same, for a test that needs the pointer but looks at no pixel. It's far quicker.
pub fn open_undrawn() -> BrowserTab {
  tab = open_blank_tab()
  tab.add_gpu()
  tab.set_gpu_drawing(false)
  tab.resize(412, 1400)
  tab.set_frame_rate(8)
  tab.visit("/")
  wait(250ms)
  tab.press_in("Lamp", "up")
  tab
}

// A touch screen, with nothing drawn.
pub fn open_phone(width: Int, height: Int) -> BrowserTab {
  tab = open_blank_tab()
  tab.add_gpu()
  tab.add_touch_screen()
  tab.set_gpu_drawing(false)
  tab.resize(width, height)
  tab.set_frame_rate(8)
  tab.visit("/")
  wait(250ms)
  tab
}

pub fn open_plainly() -> BrowserTab {
  tab = open_tab("/")
  tab.set_frame_rate(8)
  tab
}

// Drawing is slow in a test, so only the last two frames are drawn.
pub fn let_pass(tab: BrowserTab, time: Duration) {
  tab.set_gpu_drawing(false)
  wait(time)
  tab.set_gpu_drawing(true)
  wait(250ms)
}

pub fn point(tab: BrowserTab, x: F64, y: F64) {
  tab.point_at(css("#painting"), 30.0 + 2.0 * x, 30.0 + 2.0 * y)
}

pub fn tap(tab: BrowserTab, x: F64, y: F64) {
  point(tab, x, y)
  tab.pointer_down()
  tab.pointer_up()
}

pub fn finding(tab: BrowserTab) -> Text { tab.texts(css(".finding strong")).join("") }

pub fn age_shown(tab: BrowserTab) -> Text { tab.texts(css(".age")).join("") }

pub fn progress(tab: BrowserTab) -> Text { tab.texts(css(".progress span")).join("") }

pub fn ask_for_year(tab: BrowserTab, typed: Str) {
  tab.type("Go to year", typed)
  tab.press("enter")
}

pub fn let_it_arrive(tab: BrowserTab) { expect becomes_true(2s, () => progress(tab) == "") }

pub fn go_to_year(tab: BrowserTab, year: Int) {
  ask_for_year(tab, "{year}")
  let_it_arrive(tab)
}

pub fn compare_with(tab: BrowserTab, choice: Str) {
  tab.type("Compare with", choice)
  let_it_arrive(tab)
}

pub fn is_paused(tab: BrowserTab) -> Bool { tab.is_visible("Play") }

// Paint, canvas, air and brushed on, for each painting.
pub fn oil_lines(tab: BrowserTab) -> List<Text> { tab.texts(css(".account dd")) }

// The same in picoliters, which stay chosen.
pub fn oil_shown(tab: BrowserTab) -> List<Int> {
  if tab.attribute("Picoliters", "aria-pressed") != "true" { tab.click("Picoliters") }
  oil_lines(tab).map(text => text.replace(",", "").to_int() else panic("{text} isn't picoliters"))
}

// From the easel, and back to it.
pub fn oil_brushed_on(tab: BrowserTab) -> Int {
  tab.click("Age")
  wait(125ms)
  oil = oil_shown(tab)[3]
  tab.click("Paint")
  oil
}
