// What's drawn, as read from the page's pixels.
import shading { Vec2, direction, vec2 }
import test_tabs { BrowserTab, TestColor, css, wait }
import ../visitor {
  age_shown, color_at, colors_from, fetch_notes, finding, go_to_year, inspect_at, layers_listed,
  let_pass, open_gallery, open_undrawn, picoliters_shown, point, roughness, tap,
}

with test_tabs

fn sky_roughness(tab: BrowserTab) -> Int { roughness(colors_from(tab, 80.0, 44.0, 10)) }

fn is_red(seen: TestColor) -> Bool { seen.r > 120 and seen.r / 2 > seen.g }

test "the picture hangs in a gilt frame, and then yellows and cracks" {
  set_time_limit(15m)
  tab = open_gallery()
  (sail, sky, gilt) =
    (color_at(tab, 40.0, 75.0), color_at(tab, 85.0, 7.0), color_at(tab, 85.0, -5.0))
  expect sail.r > 100 and sail.r / 2 > sail.g
  expect sky.b > sky.g > sky.r
  expect gilt.r > gilt.g > gilt.b
  expect color_at(tab, 189.0, 85.0).g < 60
  expect sky_roughness(tab) < 12

  let_pass(tab, 51s)
  expect color_at(tab, 85.0, 7.0).b < sky.b - 25
  expect sky_roughness(tab) > 20

  [note] = fetch_notes(tab) else never
  expect (note.picture, note.painter, note.cause) == ("Estuary", "Hasty", "Too much oil")
  expect (note.first_crack, note.cracks, note.width) == ("4 days", "17.5 m", "51 µm")
  expect note.wrinkled.ends_with("%")
  tab.click("Picoliters")
  [_, _, air, poured] = picoliters_shown(tab) else never
  expect note.oil_lost == "{(air * 100 + poured / 2) / poured}%"

  tab.click("When new")
  let_pass(tab, 0s)
  expect color_at(tab, 85.0, 7.0) == sky
}

test "the side of the picture that's nearer the lamp is brighter" {
  set_time_limit(15m)
  tab = open_gallery()
  (left, right) = (color_at(tab, 10.0, 6.0), color_at(tab, 166.0, 6.0))
  tab.point_at("Lamp", 19.0, 19.0)
  tab.pointer_down()
  tab.point_at(css("#painting"), 400.0, 20.0)
  tab.pointer_up()
  let_pass(tab, 0s)
  expect color_at(tab, 10.0, 6.0).b < left.b - 15 and color_at(tab, 166.0, 6.0).b > right.b + 15
}

test "zooming in leaves the frame out of sight" {
  set_time_limit(15m)
  tab = open_gallery()
  expect color_at(tab, 85.0, -5.0).b < 90
  tab.click("Zoom in")
  let_pass(tab, 0s)
  expect color_at(tab, 85.0, -5.0).b > 130
}

test "the lenses show where the oil is wet, and where the paint is strained" {
  set_time_limit(15m)
  tab = open_gallery()
  tab.click("Pause")
  tab.click("Oil")
  let_pass(tab, 0s)
  wet_bank = color_at(tab, 130.0, 128.0)
  expect wet_bank.r > wet_bank.b + 40

  tab.click("Strain")
  let_pass(tab, 0s)
  slack_sky = color_at(tab, 100.0, 40.0)
  expect slack_sky.b > slack_sky.r + 20 and slack_sky.g < 60

  tab.click("Play")
  let_pass(tab, 22s)
  tab.click("Pause")
  taut_sky = color_at(tab, 100.0, 40.0)
  expect taut_sky.r > taut_sky.b

  tab.click("Oil")
  let_pass(tab, 0s)
  hard_sky = color_at(tab, 100.0, 40.0)
  expect hard_sky.b > hard_sky.r + 40 and hard_sky.g > 80
}

test "an oily painter's sky wrinkles before it cracks" {
  set_time_limit(15m)
  tab = open_gallery()
  tab.click("Oily")
  tab.click("Zoom in")
  let_pass(tab, 0s)
  smooth = sky_roughness(tab)
  let_pass(tab, 10s)
  expect sky_roughness(tab) > smooth + 12
  inspect_at(tab, 85.0, 44.0)
  expect finding(tab) == "No crack here yet."
}

test "white paint slides apart on wet vermilion and shows it, even after the GPU is lost" {
  set_time_limit(15m)
  tab = open_gallery()
  tab.click("Test strips")
  tab.click("Reckless")
  let_pass(tab, 0s)
  expect colors_from(tab, 60.0, 33.0, 8).all(seen => seen.g > 170)

  let_pass(tab, 8s)
  tab.click("Pause")
  let_pass(tab, 0s)
  cracked = colors_from(tab, 60.0, 33.0, 8)
  expect cracked.any(seen => seen.g < 150 and seen.r - 40 > seen.g)
  expect cracked.any(seen => seen.g > 170)

  age = age_shown(tab)
  tab.lose_gpu(missing_for: 1s)
  wait(2500ms)
  expect age_shown(tab) == age and is_red(color_at(tab, 63.0, 66.0))
  expect colors_from(tab, 60.0, 33.0, 8).any(seen => seen.g < 150 and seen.r - 40 > seen.g)
}

// ## Brushstrokes

test "a stroke lands under the pointer, lies under the layers above, and can be undone" {
  set_time_limit(15m)
  tab = open_gallery()
  tab.click("Paint")
  tab.click("Body")
  tab.click("Vermilion")
  let_pass(tab, 0s)
  expect not is_red(color_at(tab, 40.0, 75.0))  // The sail is part of the finish.

  point(tab, 150.0, 28.0)
  tab.pointer_down()
  point(tab, 90.0, 28.0)
  tab.pointer_up()
  let_pass(tab, 0s)
  expect is_red(color_at(tab, 145.0, 28.0)) and is_red(color_at(tab, 95.0, 30.0))
  expect not is_red(color_at(tab, 95.0, 35.0))
  expect color_at(tab, 94.0, 28.0).g > 230  // The brush's ring is round the pointer.

  tab.click("Finish")
  let_pass(tab, 0s)
  expect is_red(color_at(tab, 95.0, 30.0)) and not is_red(color_at(tab, 145.0, 28.0))

  tab.click("Undo")
  let_pass(tab, 0s)
  expect not is_red(color_at(tab, 95.0, 30.0)) and tab.is_disabled("Undo")
}

// On bare canvas, where the pale streaks that the bristles leave count too.
fn is_red_at(tab: BrowserTab, place: Vec2) -> Bool {
  seen = color_at(tab, place.x, place.y)
  seen.r > seen.g + 50
}

fn lists_underpainting(tab: BrowserTab, place: Vec2) -> Bool {
  tap(tab, place.x, place.y)
  wait(125ms)
  finding(tab) == "No crack here yet." and layers_listed(tab) == ["Underpainting"]
}

test "a wide stroke is red just about as far out as a click finds its paint" {
  set_time_limit(15m)
  tab = open_undrawn()
  for choice in ["Blank", "Vermilion"] { tab.click(choice) }
  tab.type("Width", "40")
  (from, to) = each((vec2(40, 66), vec2(136, 66)), (vec2(88, 66), vec2(88, 66)))
  point(tab, from.x, from.y)
  tab.pointer_down()
  point(tab, to.x, to.y)
  tab.pointer_up()
  tab.set_gpu_drawing(true)
  tab.click("Age")
  go_to_year(tab, 0)
  wait(250ms)
  expect is_red_at(tab, vec2(79, 83)) and not is_red_at(tab, vec2(79, 88))

  // Rays go out all round both ends, and from along each side.
  var rays = List
    .filled_by(16, k => direction(F32(k) * 0.3927))
    .map(heading => (if heading.x > 0 { to } else { from }, heading))
  for k in 1..4 {
    rays.extend([1.0, -1.0].map(y => (from.mix(to, F32(k) / 4), vec2(0, F32(y)))))
  }

  rims = rays.map(((start, heading)) => {
    places = List.filled_by(12, k => start + heading * (17.5 + F32(k) / 2))
    expect is_red_at(tab, places[0])
    (places.last_where(place => is_red_at(tab, place)) else never) - heading
  })

  tab.set_gpu_drawing(false)
  for place in rims + [vec2(79, 83)] { expect lists_underpainting(tab, place) }
}
