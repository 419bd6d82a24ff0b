// Steps and questions for the tests that open the page.
import test_tabs { BoundingBox, BrowserTab, TestColor, becomes_true, css, open_blank_tab, wait }

// ## Opening the page

pub data Screen { width: Int, height: Int }

// The picture has just two pixels to the millimeter here, and few enough to draw quickly.
const narrow = Screen { width: 412, height: 1400 }
pub const laptop = Screen { width: 1280, height: 800 }

// The brushstrokes are drawn into a texture once, in the first frame after they change. So a test
// that looks at them has to have the GPU drawing in that frame.
pub type Gpu = missing | idle | drawing

// Each frame has to be run, so there are few of them.
fn open(screen: Screen?, gpu: Gpu, has_touch: Bool = false) -> BrowserTab {
  tab = open_blank_tab()
  if has_touch { tab.add_touch_screen() }
  if gpu != :missing { tab.add_gpu() }
  if gpu == :idle { tab.set_gpu_drawing(false) }
  if screen is some(size) { tab.resize(size.width, size.height) }
  tab.set_frame_rate(8)
  tab.visit("/")
  tab
}

// The lamp swings until it's moved, which would change the colors and could block a click.
fn stop_lamp(tab: BrowserTab) { tab.press_in("Lamp", "up") }

// For a test of the controls and figures, which need no GPU.
pub fn open_plainly() -> BrowserTab { open(none, :missing) }

// For a test that needs the pointer, but looks at no pixel.
pub fn open_undrawn(screen: Screen = narrow) -> BrowserTab {
  tab = open(screen, :idle)
  wait(250ms)
  stop_lamp(tab)
  tab
}

// For a test that looks at pixels, which is far slower.
pub fn open_gallery() -> BrowserTab {
  tab = open(narrow, :drawing)
  let_pass(tab, 125ms)
  stop_lamp(tab)
  tab
}

pub fn open_phone(width: Int, height: Int, gpu: Gpu = :idle) -> BrowserTab {
  tab = open(Screen { width, height }, gpu, has_touch: true)
  wait(250ms)
  tab
}

// Drawing is slow in a test, so only the last two frames are drawn.
pub fn let_pass(tab: BrowserTab, time: Duration) {
  tab.set_gpu_drawing(false)
  wait(time)
  tab.set_gpu_drawing(true)
  wait(250ms)
}

// ## Places on the picture, in millimeters from its top left corner

// The whole view is the picture's 176 by 132 mm, and 15 mm all round it.
pub fn pixels_a_millimeter(view: BoundingBox) -> F64 {
  min(view.width.round() / 206.0, view.height.round() / 162.0)
}

// The canvas's pixel for a place, in a window of any size that isn't zoomed in.
pub fn pixel_at(tab: BrowserTab, x: F64, y: F64) -> (F64, F64) {
  view = tab.bounding_box(css("#painting"))
  scale = pixels_a_millimeter(view)
  (view.width.round() / 2.0 + (x - 88.0) * scale, view.height.round() / 2.0 + (y - 66.0) * scale)
}

pub fn point(tab: BrowserTab, x: F64, y: F64) {
  (across, down) = pixel_at(tab, x, y)
  tab.point_at(css("#painting"), across, down)
}

pub fn tap(tab: BrowserTab, x: F64, y: F64) { tap_pixel(tab, pixel_at(tab, x, y)) }

pub fn tap_pixel(tab: BrowserTab, pixel: (F64, F64)) {
  tab.point_at(css("#painting"), pixel.0, pixel.1)
  tab.pointer_down()
  tab.pointer_up()
}

pub fn color_at(tab: BrowserTab, x: F64, y: F64) -> TestColor {
  (across, down) = pixel_at(tab, x, y)
  tab.color_at(css("#painting"), across, down)
}

// The colors at every half millimeter along a line, from this place to the right.
pub fn colors_from(tab: BrowserTab, x: F64, y: F64, millimeters: Size) -> List<TestColor> {
  List.filled_by(2 * millimeters, k => color_at(tab, x + F64(k) / 2.0, y))
}

// The greatest change of brightness from one color to the next.
pub fn roughness(colors: [TestColor]) -> Int {
  List.filled_by(colors.size - 1, k => (colors[k + 1].g - colors[k].g).abs()).max() else 0
}

// ## The easel

pub fn set_layer(tab: BrowserTab, tier: Str, oil: Int, depth: Int) {
  tab.type("{tier} oil", "{oil}")
  tab.type("{tier} depth", "{depth}")
}

// ## The lamp

// In pixels from the view's top left corner.
pub fn middle_of(tab: BrowserTab, target: Str) -> (F64, F64) {
  (box, view) = (tab.bounding_box(target), tab.bounding_box(css("#painting")))
  (box.x + box.width / 2.0 - view.x, box.y + box.height / 2.0 - view.y)
}

// It's held by its middle, and the step fails if something else is there.
pub fn drag_lamp(tab: BrowserTab, to: (F64, F64), by_finger: Bool) {
  if by_finger {
    tab.finger_down("Lamp", 19.0, 19.0)
    tab.finger_move(css("#painting"), to.0, to.1)
    tab.finger_up()
  } else {
    tab.point_at("Lamp", 19.0, 19.0)
    tab.pointer_down()
    tab.point_at(css("#painting"), to.0, to.1)
    tab.pointer_up()
  }
}

// ## Time

pub fn age_shown(tab: BrowserTab) -> Text { tab.texts(css(".age")).join("") }

pub fn progress(tab: BrowserTab) -> Text { tab.texts(css(".progress span")).join("") }

pub fn is_paused(tab: BrowserTab) -> Bool { tab.is_visible("Play") }

pub fn ask_for_year(tab: BrowserTab, typed: Str) {
  tab.type("Go to year", typed)
  tab.press("enter")
}

pub fn let_it_arrive(tab: BrowserTab) { expect becomes_true(2s, () => progress(tab) == "") }

pub fn go_to_year(tab: BrowserTab, year: Int) {
  ask_for_year(tab, "{year}")
  let_it_arrive(tab)
}

pub fn compare_with(tab: BrowserTab, choice: Str) {
  tab.type("Compare with", choice)
  let_it_arrive(tab)
}

// ## The cross-section

// Clicks a place, and lets its cross-section be drawn.
pub fn inspect_at(tab: BrowserTab, x: F64, y: F64) {
  tap(tab, x, y)
  let_pass(tab, 0s)
}

pub fn finding(tab: BrowserTab) -> Text { tab.texts(css(".finding strong")).join("") }

// The layers' names, from the top down.
pub fn layers_listed(tab: BrowserTab) -> List<Text> { tab.texts(css(".strata li > :first-child")) }

// The layer list, the words and the figures.
pub fn section_said(tab: BrowserTab) -> List<Text> {
  tab.texts(css(".strata li, .finding, .figures"))
}

// ## The oil

// Paint, canvas, air and brushed on, for each painting.
pub fn oil_lines(tab: BrowserTab) -> List<Text> { tab.texts(css(".account dd")) }

// The same as numbers, once the test has chosen "Picoliters".
pub fn picoliters_shown(tab: BrowserTab) -> List<Int> {
  oil_lines(tab).map(text => text.replace(",", "").to_int() else panic("{text} isn't picoliters"))
}

// Goes from the easel to read "Brushed on" in picoliters, and comes back.
pub fn fetch_oil_brushed_on(tab: BrowserTab) -> Int {
  tab.click("Age")
  wait(125ms)
  if tab.attribute("Picoliters", "aria-pressed") != "true" { tab.click("Picoliters") }
  oil = picoliters_shown(tab)[3]
  tab.click("Paint")
  oil
}

// ## The notebook

pub data Note {
  picture: Text,
  painter: Text,
  first_crack: Text,
  cracks: Text,
  width: Text,
  cause: Text,
  wrinkled: Text,
  oil_lost: Text,
}

// The rows of the notebook, while it's open.
pub fn notes_shown(tab: BrowserTab) -> List<Note> {
  cells = tab.texts(css(".notebook td"))
  List.filled_by(cells.size.ceil_div(8), row => {
    [picture, painter, first_crack, cracks, width, cause, wrinkled, oil_lost] =
      cells[8 * row..8 * row + 8] else never
    Note { picture, painter, first_crack, cracks, width, cause, wrinkled, oil_lost }
  })
}

// Opens the notebook to read its rows, and closes it again.
pub fn fetch_notes(tab: BrowserTab) -> List<Note> {
  tab.click("Notebook")
  notes = notes_shown(tab)
  tab.click("Close")
  notes
}
