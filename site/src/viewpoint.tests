fn wide_view() -> Viewpoint {
  var viewpoint = Viewpoint.new()
  viewpoint.resize(vec2(1000, 324))
  viewpoint
}

test "the picture starts in the middle, and isn't stretched" {
  viewpoint = wide_view()
  expect (viewpoint.place_under(500.0, 162.0) - support.size / 2).length() < 0.01
  expect (viewpoint.camera().size - vec2(500, 162)).length() < 0.01
}

test "zooming keeps the place under the pointer" {
  var viewpoint = wide_view()
  before = viewpoint.place_under(520.0, 100.0)
  viewpoint.follow(Motion { x: 520.0, y: 100.0, scale: 5.0 })
  expect (viewpoint.place_under(520.0, 100.0) - before).length() < 0.01
  expect (viewpoint.camera().size.x - 100).abs() < 0.01
}

type Percent = Int where 0 <= it <= 100

test "any place on the picture can be brought into sight, at any zoom" (x: Percent, y: Percent) {
  var viewpoint = wide_view()
  viewpoint.magnify(each(1.0, 2.0, 7.0))
  (place, size) = (support.size * vec2(F32(x), F32(y)) / 100, viewpoint.camera().size)
  viewpoint.keep_in_sight(place)
  share = (place - viewpoint.camera().top_left) / size
  expect 0.04 < share.x < 0.96 and 0.04 < share.y < 0.96
  expect (viewpoint.camera().size - size).length() < 0.01
}
