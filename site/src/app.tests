import random
import test_tabs { BrowserTab, css }
import ./calendar
import ./visitor {
  Screen, fetch_notes, finding, go_to_year, laptop, oil_lines, open_plainly, open_undrawn, pixel_at,
  set_layer, tap, tap_pixel,
}

with test_tabs

// ## README.md's example

// The tests read its promises from README.md itself, so that the two can't drift apart.
const readme: Str = embed "../../README.md"

fn between(text: Str, start: Str, end: Str) -> Str? { (try text.cut_text(start).1).cut_text(end).0 }

fn example() -> Str {
  between(readme, "### An example", "\n#") else panic("there's no example")
}

// All that it lets the cross-section say. Its "[date]" stands for any in the range that it gives.
fn words_promised() -> List<Text> {
  quote = (between(example(), "\n> ", "\n") else panic("it quotes nothing")).replace("**", "")
  range = between(example(), "anything from ", ",") else panic("it gives the date no range")
  dates = List.filled_by(calendar.last_step + 1, step => calendar.describe_step(step))
  ends = range.split_text(" to ").map(date => dates.find(date) else panic("{date} isn't a date"))
  dates[ends[0]..=ends[1]].map(date => quote.replace("[date]", date))
}

// Its steps 2 to 5, with the pixels that the two pigments go on.
fn paint_and_age_example(tab: BrowserTab, vermilion: (F64, F64), white: (F64, F64)) {
  tab.click("Blank")
  tab.type("Width", "40")
  set_layer(tab, "Underpainting", 62, 120)
  tab.type("Underpainting dries for", "A day")
  tab.click("Vermilion")
  tap_pixel(tab, vermilion)

  tab.click("Body")
  set_layer(tab, "Body", 25, 40)
  tab.click("Lead white")
  tap_pixel(tab, white)

  tab.click("Age it 300 years")
  go_to_year(tab, 300)
}

fn words_shown(tab: BrowserTab) -> Text { tab.texts(css(".finding")).join("") }

fn expect_figures_promised(tab: BrowserTab) {
  [paint, canvas, air, _] = oil_lines(tab) else panic("the oil has four lines")
  [note] = fetch_notes(tab) else panic("one painting is noted")
  expect example().contains(
    "{paint} is in the paint, {canvas} has soaked into the canvas and {air} is lost to the air"
  )
  expect example().contains("first crack at \"{note.first_crack}\", mostly from \"{note.cause}\"")
}

// The page's answer is known to the letter, and README.md has to agree with it.
fn expect_known_answer(tab: BrowserTab, date: Str) {
  expect words_shown(tab)
    == "Lean over fat, after {date}. When the picture was new, the body had 25% oil, and the underpainting under it had 61%. The top shrank as it hardened, and slid apart on the soft layer."
  expect oil_lines(tab) == ["59%", "9%", "32%", "100%"]
  expect fetch_notes(tab).map(note => (note.first_crack, note.cause))
    == [("1 day", "Lean over fat")]

  expect words_promised().has(words_shown(tab))
  expect_figures_promised(tab)
}

test "README.md's example goes as it says, with all three clicks at one place" {
  set_time_limit(15m)
  (x, y) = each((88.0, 66.0), (83.0, 70.3))
  tab = open_undrawn(screen: laptop)
  paint_and_age_example(tab, pixel_at(tab, x, y), pixel_at(tab, x, y))
  tap(tab, x, y)
  expect_known_answer(tab, "2 days")
}

test "README.md's example agrees with the dates that a reader got by hand" {
  set_time_limit(15m)
  (vermilion, white, date) = each(
    ((460.0, 374.0), (460.0, 374.0), "142 years"),
    ((461.0, 363.0), (461.0, 363.0), "2 days"),
    ((467.0, 374.0), (467.0, 374.0), "54 years"),
    ((471.0, 376.0), (471.0, 376.0), "1 day"),
    ((466.0, 363.0), (470.0, 362.0), "37 days"),
  )
  tab = open_undrawn(screen: laptop)
  paint_and_age_example(tab, vermilion, white)
  tap_pixel(tab, vermilion)
  expect_known_answer(tab, date)
}

test "README.md's example allows for a crack that opens in the very last step" {
  set_time_limit(15m)
  tab = open_undrawn(screen: laptop)
  paint_and_age_example(tab, pixel_at(tab, 90.3275, 67.4457), pixel_at(tab, 87.8666, 63.8937))
  tap(tab, 87.665, 63.889)
  expect_known_answer(tab, "300 years")
}

// A click reaches only 1.25 mm here, and some of the spot is farther than that from any crack.
const very_large = Screen { width: 3840, height: 2160 }

test "README.md's example says what to do when a click finds no crack" {
  set_time_limit(15m)
  tab = open_undrawn(screen: very_large)
  paint_and_age_example(tab, pixel_at(tab, 85.83, 67.29), pixel_at(tab, 85.83, 67.29))
  tap(tab, 89.79, 64.1)
  expect finding(tab) == "No crack here yet."
  expect example().contains("\"{finding(tab)}\"")

  // This is the nearest crack.
  tap(tab, 88.59, 65.16)
  expect_known_answer(tab, "2 days")
}

// The two pigments go on at random. With every other seed they're as far apart as they can be,
// which is when the oil's figures are nearest to changing.
test "README.md's example holds wherever each click falls, within 3 mm of the middle" {
  set_time_limit(15m)
  seed = each(0..12)
  var rng = random.new(u64(seed))
  screen = if seed < 8 { laptop } else { very_large }
  tab = open_undrawn(screen: screen)
  (turn, other_turn) = (rng.float(), rng.float())
  (vermilion, white) = if seed % 2 == 0 {
    (off_middle(tab, 3.0, turn), off_middle(tab, 3.0, turn + 0.5))
  } else {
    (off_middle(tab, 3.0 * rng.float(), turn), off_middle(tab, 3.0 * rng.float(), other_turn))
  }

  paint_and_age_example(tab, vermilion, white)
  expect_figures_promised(tab)
  promised = words_promised()
  for _ in 0..40 {
    tap_pixel(tab, off_middle(tab, 3.0 * rng.float().sqrt(), rng.float()))
    if screen == very_large and finding(tab) == "No crack here yet." {
      expect example().contains("\"{finding(tab)}\"")
    } else {
      expect promised.has(words_shown(tab))
    }
  }
}

// The pixel that's so many millimeters from the picture's middle, and so many turns round it.
fn off_middle(tab: BrowserTab, distance: F64, turns: F64) -> (F64, F64) {
  angle = turns * 6.283185
  pixel_at(tab, 88.0 + distance * angle.cos(), 66.0 + distance * angle.sin())
}

// ## The whole page

test "no jumble of clicks breaks the page" {
  set_time_limit(15m)
  tab = open_plainly()
  tab.run_random_steps(40)
  expect tab.is_visible("Three Centuries of Cracks")
}
