test "the lamp swings until it's moved, and can't be dragged out of sight" {
  var lamp = Lamp.new()
  lamp.update(vec2(1000, 324), 0.0)
  start = lamp.place()
  lamp.update(vec2(1000, 324), 10.0)
  expect lamp.place().x > start.x + 0.1

  lamp.move(vec2(5000, -5000))
  lamp.update(vec2(1000, 324), 20.0)
  expect lamp.place() == vec2(0.98, 0.02)
}
