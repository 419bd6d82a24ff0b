import shading { Vec2, direction, vec2 }
import test_tabs { BoundingBox, BrowserTab, TestColor, css, wait }
import ./swatches
import ./visitor {
  Note, Screen, age_shown, color_at, colors_from, compare_with, fetch_notes, finding, go_to_year,
  laptop, layers_listed, let_pass, open_gallery, open_phone, open_plainly, open_undrawn,
  picoliters_shown, pixels_a_millimeter, point, roughness, section_said, tap,
}

with test_tabs

fn sky_roughness(tab: BrowserTab) -> Int { roughness(colors_from(tab, 80.0, 44.0, 10)) }

test "the picture hangs in a gilt frame, and then yellows and cracks" {
  set_time_limit(15m)
  tab = open_gallery()
  (sail, sky, gilt) =
    (color_at(tab, 40.0, 75.0), color_at(tab, 85.0, 7.0), color_at(tab, 85.0, -5.0))
  expect sail.r > 100 and sail.r / 2 > sail.g
  expect sky.b > sky.g > sky.r
  expect gilt.r > gilt.g > gilt.b
  expect color_at(tab, 189.0, 85.0).g < 60
  expect sky_roughness(tab) < 12

  let_pass(tab, 51s)
  expect color_at(tab, 85.0, 7.0).b < sky.b - 25
  expect sky_roughness(tab) > 20

  [note] = fetch_notes(tab) else never
  expect (note.picture, note.painter, note.cause) == ("Estuary", "Hasty", "Too much oil")
  expect (note.first_crack, note.cracks, note.width) == ("4 days", "17.5 m", "51 µm")
  expect note.wrinkled.ends_with("%")
  tab.click("Picoliters")
  [_, _, air, poured] = picoliters_shown(tab) else never
  expect note.oil_lost == "{(air * 100 + poured / 2) / poured}%"

  tab.click("When new")
  let_pass(tab, 0s)
  expect color_at(tab, 85.0, 7.0) == sky
}

test "the side of the picture that's nearer the lamp is brighter" {
  set_time_limit(15m)
  tab = open_gallery()
  (left, right) = (color_at(tab, 10.0, 6.0), color_at(tab, 166.0, 6.0))
  tab.point_at("Lamp", 19.0, 19.0)
  tab.pointer_down()
  tab.point_at(css("#painting"), 400.0, 20.0)
  tab.pointer_up()
  let_pass(tab, 0s)
  expect color_at(tab, 10.0, 6.0).b < left.b - 15 and color_at(tab, 166.0, 6.0).b > right.b + 15
}

test "zooming in leaves the frame out of sight" {
  set_time_limit(15m)
  tab = open_gallery()
  expect color_at(tab, 85.0, -5.0).b < 90
  tab.click("Zoom in")
  let_pass(tab, 0s)
  expect color_at(tab, 85.0, -5.0).b > 130
}

fn is_red(seen: TestColor) -> Bool { seen.r > 120 and seen.r / 2 > seen.g }

test "a stroke lands under the pointer, lies under the layers above, and can be undone" {
  set_time_limit(15m)
  tab = open_gallery()
  tab.click("Paint")
  tab.click("Body")
  tab.click("Vermilion")
  let_pass(tab, 0s)
  expect not is_red(color_at(tab, 40.0, 75.0))  // The sail is part of the finish.

  point(tab, 150.0, 28.0)
  tab.pointer_down()
  point(tab, 90.0, 28.0)
  tab.pointer_up()
  let_pass(tab, 0s)
  expect is_red(color_at(tab, 145.0, 28.0)) and is_red(color_at(tab, 95.0, 30.0))
  expect not is_red(color_at(tab, 95.0, 35.0))
  expect color_at(tab, 94.0, 28.0).g > 230  // The brush's ring is round the pointer.

  tab.click("Finish")
  let_pass(tab, 0s)
  expect is_red(color_at(tab, 95.0, 30.0)) and not is_red(color_at(tab, 145.0, 28.0))

  tab.click("Undo")
  let_pass(tab, 0s)
  expect not is_red(color_at(tab, 95.0, 30.0)) and tab.is_disabled("Undo")
}

// On bare canvas, where the pale streaks that the bristles leave count too.
fn is_red_at(tab: BrowserTab, place: Vec2) -> Bool {
  seen = color_at(tab, place.x, place.y)
  seen.r > seen.g + 50
}

fn lists_underpainting(tab: BrowserTab, place: Vec2) -> Bool {
  tap(tab, place.x, place.y)
  wait(125ms)
  finding(tab) == "No crack here yet." and layers_listed(tab) == ["Underpainting"]
}

test "a wide stroke is red just about as far out as a click finds its paint" {
  set_time_limit(15m)
  tab = open_undrawn()
  for choice in ["Blank", "Vermilion"] { tab.click(choice) }
  tab.type("Width", "40")
  (from, to) = each((vec2(40, 66), vec2(136, 66)), (vec2(88, 66), vec2(88, 66)))
  point(tab, from.x, from.y)
  tab.pointer_down()
  point(tab, to.x, to.y)
  tab.pointer_up()
  tab.set_gpu_drawing(true)
  tab.click("Age")
  go_to_year(tab, 0)
  wait(250ms)
  expect is_red_at(tab, vec2(79, 83)) and not is_red_at(tab, vec2(79, 88))

  // Rays go out all round both ends, and from along each side.
  var rays = List
    .filled_by(16, k => direction(F32(k) * 0.3927))
    .map(heading => (if heading.x > 0 { to } else { from }, heading))
  for k in 1..4 {
    rays.extend([1.0, -1.0].map(y => (from.mix(to, F32(k) / 4), vec2(0, F32(y)))))
  }

  rims = rays.map(((start, heading)) => {
    places = List.filled_by(12, k => start + heading * (17.5 + F32(k) / 2))
    expect is_red_at(tab, places[0])
    (places.last_where(place => is_red_at(tab, place)) else never) - heading
  })

  tab.set_gpu_drawing(false)
  for place in rims + [vec2(79, 83)] { expect lists_underpainting(tab, place) }
}

fn inspect_at(tab: BrowserTab, x: F64, y: F64) {
  tap(tab, x, y)
  let_pass(tab, 0s)
}

// The cross-section's color, `x` pixels right of the joint and `y` below the top of its canvas.
fn section_color(tab: BrowserTab, x: F64, y: F64) -> TestColor {
  tab.color_at(css("#section"), tab.bounding_box(css("#section")).width / 2.0 + x, y)
}

// Where there's no paint, the cross-section shows the resin that it's set in.
fn is_resin(seen: TestColor) -> Bool { 35 < seen.r < 43 and 44 < seen.g < 52 and 57 < seen.b < 65 }

test "a click on a crack explains it, and a click on whole paint says so" {
  set_time_limit(15m)
  tab = open_gallery()
  expect finding(tab) == "No crack here yet."
  let_pass(tab, 12s)
  tab.click("Pause")

  inspect_at(tab, 30.0, 50.0)
  expect finding(tab) == "No crack here yet."
  expect layers_listed(tab) == ["Body", "Underpainting"]
  expect not is_resin(section_color(tab, 0.0, 42.0))

  inspect_at(tab, 158.0, 28.0)
  expect finding(tab).starts_with("Lean over fat, after")
  expect layers_listed(tab) == ["Finish", "Body", "Underpainting"]

  // The crack goes through the finish, and stops at the purple layer under it.
  expect is_resin(section_color(tab, 0.0, 40.0)) and not is_resin(section_color(tab, 60.0, 40.0))
  under = section_color(tab, 0.0, 75.0)
  expect under.r > under.g and under.b > under.g and not is_resin(under)
  expect tab.has_text(css(".finding"), "the finish had 28% oil, and the body under it had 54%.")
  figures = tab.texts(css(".figures")).join("").words().list()
  percents = figures.filter_map(word => word.cut('%').0.to_float())
  expect percents[0] > percents[1] > 0.5
}

test "a click on a crack finds it, however closely it's seen on a large screen" {
  set_time_limit(15m)
  (tab, canvas) = (open_undrawn(), css("#painting"))
  tab.resize(2560, 1440)
  wait(5250ms)
  tab.click("Pause")

  for _ in 0..3 { tab.click("Zoom in") }
  expect tab.is_disabled("Zoom in")

  // A crack in the right cloud is drawn through (135.24, 27.67), so that's dragged to the middle.
  view = tab.bounding_box(canvas)
  (x, y, pixels_a_mm) = (view.width / 2.0, view.height / 2.0, 7.0 * pixels_a_millimeter(view))
  (dx, dy) = ((88.0 - 135.24) * pixels_a_mm, (66.0 - 27.67) * pixels_a_mm)
  for _ in 0..4 {
    tab.point_at(canvas, x, y)
    tab.pointer_down()
    tab.point_at(canvas, x + dx / 4.0, y + dy / 4.0)
    tab.pointer_up()
  }

  tab.point_at(canvas, x, y)
  tab.pointer_down()
  tab.pointer_up()
  wait(125ms)
  expect finding(tab) == "Lean over fat, after 16 days."
}

test "a crack in young paint is put down to its neighbors, and goes down into the body" {
  set_time_limit(15m)
  tab = open_gallery()
  let_pass(tab, 3s)
  tab.click("Pause")
  inspect_at(tab, 28.6, 24.5)
  expect finding(tab) == "Pulled by its neighbors, after 9 days."
  expect tab.has_text(css(".figures"), "0.9937% exceeded its strength of 0.9838%")
  expect layers_listed(tab) == ["Finish", "Body", "Underpainting"]
  expect is_resin(section_color(tab, 2.0, 80.0)) and not is_resin(section_color(tab, 60.0, 80.0))
}

test "madder on lead white that had two years to dry is softened by wet oil" {
  set_time_limit(15m)
  tab = open_undrawn(screen: laptop)

  // The cracks in a spot depend on just where it falls.
  (x, y) = (85.761, 60.738)
  tab.click("Blank")
  tab.type("Width", "40")
  tab.type("Underpainting dries for", "Two years")
  for (tier, pigment, oil, depth) in [
    ("Underpainting", "Lead white", "24", "60"),
    ("Body", "Madder lake", "50", "180"),
  ] {
    tab.click(tier)
    tab.click(pigment)
    tab.type("{tier} oil", oil)
    tab.type("{tier} depth", depth)
    wait(125ms)
    tap(tab, x, y)
  }

  tab.click("Age it 300 years")
  wait(52s)
  tap(tab, x, y)
  wait(125ms)
  expect age_shown(tab) == "300 years"
  expect tab.has_text(css(".figures"), "0.7805% exceeded its strength of 0.7724%")
  expect finding(tab) == "Softened by wet oil, after 85 years."
  expect tab.has_text(
    css(".finding"),
    "the underpainting was hard, but wet oil soaked in afterward",
  )

  // The crack goes through the madder, and stops at the white.
  tab.resize(412, 1400)
  let_pass(tab, 0s)
  expect is_resin(section_color(tab, 0.0, 45.0)) and not is_resin(section_color(tab, 60.0, 45.0))
  for across in -20..=20 { expect section_color(tab, F64(across), 95.0).g > 100 }

  expect fetch_notes(tab)[0].cause == "Softened by wet oil"
}

fn set_layer(tab: BrowserTab, tier: Str, oil: Int, depth: Int) {
  tab.type("{tier} oil", "{oil}")
  tab.type("{tier} depth", "{depth}")
}

fn paint_spot(tab: BrowserTab, tier: Str, pigment: Str, width: Int, x: F64, y: F64) {
  for choice in ["Paint", tier, pigment] { tab.click(choice) }
  tab.type("Width", "{width}")
  tap(tab, x, y)
}

// Lean white in this layer, on rich vermilion that has had a day. The body's wait is two years.
fn open_disaster(white: Str) -> BrowserTab {
  tab = open_undrawn()
  tab.click("Blank")
  set_layer(tab, "Underpainting", 62, 120)
  set_layer(tab, white, 25, 40)
  tab.type("Underpainting dries for", "A day")
  tab.type("Body dries for", "Two years")
  paint_spot(tab, "Underpainting", "Vermilion", 40, 88.0, 66.0)
  paint_spot(tab, white, "Lead white", 40, 88.0, 66.0)
  tab
}

// Gives the painting's row in the notebook.
fn age_300_years(tab: BrowserTab) -> Note {
  tab.click("Age it 300 years")
  go_to_year(tab, 300)
  fetch_notes(tab).last() else never
}

// The number in some words such as "4 days", if that's their unit.
fn amount(words: Str, unit: Str) -> F64? {
  (number, noun) = words.cut(' ')
  if (try noun) == unit or noun == "{unit}s" { number.to_float() } else { none }
}

test "a faraway dot of finish doesn't save lean white on wet vermilion" {
  set_time_limit(15m)
  tab = open_disaster("Body")
  alone = age_300_years(tab)
  paint_spot(tab, "Finish", "Lead white", 2, 10.0, 10.0)
  dotted = age_300_years(tab)
  expect tab.texts(css(".badge")) == ["2"]
  for row in [alone, dotted] {
    expect (row.first_crack, row.cracks, row.cause) == ("1 day", "1.1 m", "Lean over fat")
  }

  [one, other] = [alone, dotted].map(row => amount(row.width, "µm") else never) else never
  expect min(one, other) > 300.0 and (one - other).abs() < min(one, other) / 10.0
}

test "a faraway dot of body gives the underpainting no more time, but its own wait does" {
  set_time_limit(15m)
  tab = open_disaster("Finish")
  paint_spot(tab, "Body", "Lead white", 2, 10.0, 10.0)
  hurried = age_300_years(tab)
  expect amount(hurried.first_crack, "day") is some(days) and days <= 7.0
  expect hurried.cause == "Lean over fat"

  tab.click("Paint")
  tab.type("Underpainting dries for", "Two years")
  patient = age_300_years(tab)
  expect amount(patient.first_crack, "year") is some(years) and years >= 10.0
  expect patient.cause == "Old age"
}

test "the estuary's finish doesn't save a lean body on a wet underpainting" {
  set_time_limit(15m)
  tab = open_plainly()
  for choice in ["Paint", "Careful"] { tab.click(choice) }
  set_layer(tab, "Underpainting", 62, 120)
  set_layer(tab, "Body", 25, 40)
  tab.type("Underpainting dries for", "A day")
  expect amount(age_300_years(tab).first_crack, "day") is some(days) and days <= 7.0
}

test "a thin stroke is paint all the way down, and the canvas beside it is bare" {
  set_time_limit(15m)
  tab = open_gallery()
  tab.set_gpu_drawing(false)
  tab.click("Slow")
  tab.click("Blank")
  tab.type("Width", "2")
  point(tab, 119.0, 20.0)
  tab.pointer_down()
  point(tab, 119.0, 110.0)
  tab.pointer_up()
  tab.click("Age")
  wait(125ms)
  tab.click("Pause")
  expect age_shown(tab) == "0 days"

  for k in 0..20 {
    tap(tab, 119.0, 25.0 + 4.0 * F64(k))
    wait(125ms)
    expect layers_listed(tab) == ["Underpainting"]
    expect finding(tab) == "No crack here yet." and tab.count(css(".figures")) == 1
  }

  tap(tab, 60.0, 60.0)
  wait(125ms)
  expect tab.texts(css(".finding")) == ["Bare canvas. There's no paint here to crack."]
  expect layers_listed(tab).is_empty() and tab.count(css(".figures")) == 0
}

test "the lenses show where the oil is wet, and where the paint is strained" {
  set_time_limit(15m)
  tab = open_gallery()
  tab.click("Pause")
  tab.click("Oil")
  let_pass(tab, 0s)
  wet_bank = color_at(tab, 130.0, 128.0)
  expect wet_bank.r > wet_bank.b + 40

  tab.click("Strain")
  let_pass(tab, 0s)
  slack_sky = color_at(tab, 100.0, 40.0)
  expect slack_sky.b > slack_sky.r + 20 and slack_sky.g < 60

  tab.click("Play")
  let_pass(tab, 22s)
  tab.click("Pause")
  taut_sky = color_at(tab, 100.0, 40.0)
  expect taut_sky.r > taut_sky.b

  tab.click("Oil")
  let_pass(tab, 0s)
  hard_sky = color_at(tab, 100.0, 40.0)
  expect hard_sky.b > hard_sky.r + 40 and hard_sky.g > 80
}

test "an oily painter's sky wrinkles before it cracks" {
  set_time_limit(15m)
  tab = open_gallery()
  tab.click("Oily")
  tab.click("Zoom in")
  let_pass(tab, 0s)
  smooth = sky_roughness(tab)
  let_pass(tab, 10s)
  expect sky_roughness(tab) > smooth + 12
  inspect_at(tab, 85.0, 44.0)
  expect finding(tab) == "No crack here yet."
}

test "white paint slides apart on wet vermilion and shows it, even after the GPU is lost" {
  set_time_limit(15m)
  tab = open_gallery()
  tab.click("Test strips")
  tab.click("Reckless")
  let_pass(tab, 0s)
  expect colors_from(tab, 60.0, 33.0, 8).all(seen => seen.g > 170)

  let_pass(tab, 8s)
  tab.click("Pause")
  let_pass(tab, 0s)
  cracked = colors_from(tab, 60.0, 33.0, 8)
  expect cracked.any(seen => seen.g < 150 and seen.r - 40 > seen.g)
  expect cracked.any(seen => seen.g > 170)

  age = age_shown(tab)
  tab.lose_gpu(missing_for: 1s)
  wait(2500ms)
  expect age_shown(tab) == age and is_red(color_at(tab, 63.0, 66.0))
  expect colors_from(tab, 60.0, 33.0, 8).any(seen => seen.g < 150 and seen.r - 40 > seen.g)
}

// ## The controls and figures, which need no GPU

test "the oil on the page adds up, as it leaves the paint for the air" {
  set_time_limit(15m)
  tab = open_plainly()
  tab.click("Picoliters")
  [paint, canvas, air, poured] = picoliters_shown(tab) else never
  expect paint + canvas + air == poured and paint > air > canvas > 0

  wait(3s)
  [later_paint, later_canvas, later_air, still_poured] = picoliters_shown(tab) else never
  expect later_paint + later_canvas + later_air == still_poured == poured
  expect later_paint < paint and later_air > air
}

test "each figure for oil is the ledger's, beside its own name" {
  set_time_limit(15m)
  tab = open_plainly()
  tab.click("Picoliters")
  expect tab.texts(css(".account dt"))
    == ["In the paint", "Soaked into the canvas", "Lost to the air", "Brushed on"]
  tally = swatches.painted(:estuary, :hasty).strata.oil.tally()
  expect picoliters_shown(tab) == [tally.paint, tally.canvas, tally.air, tally.poured]
}

test "the cross-section stays on the crack that it found, while others open round it" {
  set_time_limit(15m)
  tab = open_plainly()
  wait(5s)
  (words, figures) = (tab.texts(css(".finding")), tab.texts(css(".figures")))
  expect finding(tab) == "Lean over fat, after 14 days."
  wait(25s)
  expect tab.texts(css(".finding")) == words and tab.texts(css(".figures")) == figures
}

test "the page opens on lean over fat, with the figures that it listed at 0 days" {
  set_time_limit(15m)
  tab = open_plainly()
  expect age_shown(tab) == "0 days"
  [finish, body, ..] = section_said(tab) else never
  expect layers_listed(tab) == ["Finish", "Body", "Underpainting"]
  expect finish.contains("28% oil") and body.contains("54% oil")

  wait(5s)
  expect finding(tab) == "Lean over fat, after 14 days."
  expect tab.has_text(css(".finding"), "the finish had 28% oil, and the body under it had 54%")
}

test "time can be paused, slowed and started again" {
  set_time_limit(15m)
  tab = open_plainly()
  wait(3s)
  tab.click("Pause")
  paused_at = age_shown(tab)
  wait(2s)
  expect age_shown(tab) == paused_at and paused_at != "0 days"

  tab.click("Slow")
  tab.click("Start again")
  expect age_shown(tab) == "0 days"
  wait(3s)
  expect age_shown(tab) == "2 days"
}

test "a change of habits shows in the layers, and starts the painting again" {
  set_time_limit(15m)
  tab = open_plainly()
  tab.click("Picoliters")
  wait(2s)
  hasty_oil = picoliters_shown(tab)[3]
  tab.click("Paint")
  tab.click("Stingy")
  tab.type("Body oil", "40")
  tab.type("Body dries for", "Not at all")
  expect tab.texts(css(".layer output")) == [
    "18%, starved", "20 µm", "40%, medium", "25 µm", "100% still wet", "17%, starved", "20 µm",
    "0% still wet",
  ]
  expect tab.is_visible("Your own, as you set them under Paint.")

  tab.click("Age it 300 years")
  wait(125ms)
  expect age_shown(tab) == "0 days" and picoliters_shown(tab)[3] < hasty_oil / 3
}

test "a look at the easel stops time, but doesn't turn it back" {
  set_time_limit(15m)
  tab = open_plainly()
  wait(3s)
  before = age_shown(tab)
  tab.click("Paint")
  wait(3s)
  tab.click("Age")
  expect age_shown(tab) == before
}

test "a blank canvas goes to the easel and has no oil, and Undo brings the picture back" {
  set_time_limit(15m)
  tab = open_plainly()
  tab.click("Picoliters")
  before = picoliters_shown(tab)[3]
  tab.click("Blank")
  expect tab.is_checked("Underpainting") and tab.is_disabled("Scrape this layer")
  tab.click("Age")
  wait(250ms)
  expect picoliters_shown(tab) == [0, 0, 0, 0] and finding(tab) == "Bare canvas."

  tab.click("Paint")
  tab.click("Undo")
  tab.click("Age")
  wait(250ms)
  expect picoliters_shown(tab)[3] == before and tab.attribute("Estuary", "aria-pressed") == "true"
}

test "the notebook is empty until a painting is old, and doesn't note a replay" {
  set_time_limit(15m)
  tab = open_plainly()
  tab.click("Notebook")
  expect tab.is_visible("Each painting is noted here when it's 300 years old.")
  tab.click("Close")

  tab.click("Blank")
  tab.click("Age")
  for _ in 0..2 {
    tab.click("Start again")
    wait(51s)
    expect age_shown(tab) == "300 years"
  }

  [note] = fetch_notes(tab) else never
  expect (note.picture, note.painter, note.cause) == ("Blank", "Hasty", "Nothing")
  expect (note.first_crack, note.cracks, note.width) == ("None", "0.0 m", "None")
  expect (note.wrinkled, note.oil_lost) == ("0%", "0%")
}

test "the notebook has one row for each picture and habits, and spells out her own" {
  set_time_limit(15m)
  tab = open_plainly()
  tab.click("Blank")
  tab.click("Age")
  for painter in ["Hasty", "Careful", "Hasty"] {
    tab.click(painter)
    wait(51s)
  }

  // A stroke makes it another picture, until it's undone.
  for change in [0, 1, 2] {
    tab.click("Paint")
    match change {
      0 => tab.press_in(css("#painting"), "shift+right")
      1 => tab.click("Undo")
      else => tab.type("Body dries for", "Half a year")
    }

    tab.click("Age")
    wait(51s)
  }

  expect fetch_notes(tab).map(note => note.painter) == [
    "Hasty",
    "Careful",
    "Hasty",
    "You 25%, 25 µm and a month; 55%, 90 µm and half a year; 28% and 50 µm",
  ]
}

test "a careful painter's estuary lasts 35 years, and then cracks from old age" {
  set_time_limit(15m)
  tab = open_plainly()
  tab.click("Picoliters")
  tab.click("Careful")
  wait(52s)
  [note] = fetch_notes(tab) else never
  expect (note.picture, note.painter, note.cause) == ("Estuary", "Careful", "Old age")
  expect (note.first_crack, note.cracks, note.width) == ("35 years", "16.7 m", "29 µm")
  [paint, canvas, air, poured] = picoliters_shown(tab) else never
  expect paint + canvas + air == poured == 833_693_488
}

test "no jumble of clicks breaks the page" {
  set_time_limit(15m)
  tab = open_plainly()
  tab.run_random_steps(40)
  expect tab.is_visible("Three Centuries of Cracks")
}

test "the page fits a phone, and says so if it has no GPU" {
  set_time_limit(15m)
  tab = open_plainly()
  tab.resize(360, 740)
  expect tab.is_visible("This page needs WebGPU to show the painting.")
  expect not tab.overflows_horizontally(css("html"))
}

// ## Small screens

fn is_on(screen: Screen, box: BoundingBox) -> Bool {
  -0.5 < box.x
    and box.x + box.width < F64(screen.width) + 0.5
    and -0.5 < box.y
    and box.y + box.height < F64(screen.height) + 0.5
}

// Scrolls by a finger at the right edge, well clear of the picture if there's room. Returns whether
// the page moved.
fn swipe(tab: BrowserTab, screen: Screen, is_onward: Bool) -> Bool {
  (page, picture) = (tab.bounding_box(css("main")), tab.bounding_box(css("#painting")))
  (x, bottom) = (F64(screen.width - 2), F64(screen.height - 4))
  top = if picture.width < x { 4.0 } else { (picture.y + picture.height + 30.0).clamp(4.0, bottom) }
  (from, to) = if is_onward { (bottom, 100.0) } else { (top, bottom) }
  before = tab.bounding_box(css("h1"))
  tab.finger_down(css("main"), x, from - page.y)
  tab.finger_move(css("main"), x, to - page.y)
  tab.finger_up()
  tab.bounding_box(css("h1")) != before
}

fn swipe_to(tab: BrowserTab, screen: Screen, target: Str) {
  while not is_on(screen, tab.bounding_box(target)) {
    expect swipe(tab, screen, tab.bounding_box(target).y > 0.0)
  }
}

test "on a phone held sideways, a finger can pause, compare, read the oil and paint" {
  set_time_limit(15m)
  (width, height) = each((667, 375), (740, 360), (568, 320))
  (tab, screen, canvas) = (open_phone(width, height), Screen { width, height }, css("#painting"))
  expect is_on(screen, tab.bounding_box(canvas))
  swipe_to(tab, screen, "Pause")
  tab.tap("Pause")
  swipe_to(tab, screen, "Compare with")
  compare_with(tab, "Careful")
  swipe_to(tab, screen, css(".account .left dd.total"))
  expect tab.is_visible("Play") and tab.texts(css(".account dd.total")) == ["100%", "100%"]

  for choice in ["Paint", "Vermilion"] {
    swipe_to(tab, screen, choice)
    tab.tap(choice)
  }

  swipe_to(tab, screen, canvas)
  expect tab.is_disabled("Undo") and tab.has_text(css(".pigment"), "Vermilion")
  tab.finger_down(canvas, 100.0, 150.0)
  tab.finger_move(canvas, 160.0, 170.0)
  tab.finger_up()
  expect tab.is_enabled("Undo")
}

// The sizes are on both sides of each place where the layout changes. The phone is turned from one
// to the next.
test "on any screen the whole picture fits, and swipes go to every control and back" {
  set_time_limit(15m)
  tab = open_phone(375, 667)
  tab.tap("Pause")
  if each(true, false) { compare_with(tab, "Careful") } else { tab.tap("Paint") }
  controls = css("button:not(.lamp), input, select, .account dd")
  for (width, height) in [
    (320, 320), (400, 320), (559, 375), (560, 320), (760, 600), (600, 620), (761, 320), (360, 740),
  ] {
    screen = Screen { width, height }
    tab.resize(width, height)
    while swipe(tab, screen, false) {}
    picture = tab.bounding_box(css("#painting"))
    expect is_on(screen, picture) and picture.height > 120.0

    var is_seen = tab.bounding_boxes(controls).map(box => is_on(screen, box))
    while is_seen.has(false) {
      expect swipe(tab, screen, true)
      for k, box in tab.bounding_boxes(controls) { is_seen[k] = is_seen[k] or is_on(screen, box) }
    }
  }
}

test "an upright phone's picture is as wide as the screen" {
  set_time_limit(15m)
  (width, height) = each((320, 480), (375, 667))
  picture = open_phone(width, height).bounding_box(css("#painting"))
  expect picture.width == F64(width) and (picture.height - F64(width) * 162.0 / 206.0).abs() < 0.1
}
