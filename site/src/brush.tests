import shading { vec2 }

test "a stroke's dabs join end to end, and a tremble adds none" {
  var stroke = Stroke.new(Brush { width: 6 }, vec2(10, 10), 0)
  expect stroke.reach(vec2(10.5, 10)) is none

  first = stroke.reach(vec2(13, 14)) else never
  second = stroke.reach(vec2(20, 14)) else never
  expect (first.from, first.to, first.travel) == (vec2(10, 10), vec2(13, 14), 0)
  expect (second.from, second.to, second.travel) == (vec2(13, 14), vec2(20, 14), 5)
  expect second.radius == 3 and second.seed == first.seed
}
