// What a mouse or a finger does on the picture.
import browser
import shading { Vec2 }
import extra/gestures
import ../easel
import ../gallery
import ../support
import ../viewer

var pointers = gestures.Pointers.new()

// Where a finger has landed at the easel. It may be the start of a pinch, so it paints nothing
// until it slides or lifts.
var resting_finger: Vec2? = none

pub fn is_down() -> Bool { @pointers.count() > 0 }

// At the easel the main button or one finger paints. Any other drag moves the view.
pub fn press(event: PointerEvent) {
  @pointers.press(event)
  stop_painting()
  if easel.mode == :paint and event.button == 0 and @pointers.count() == 1 {
    place = viewer.viewpoint.place_under(event.x, event.y)
    if event.touch { @resting_finger = place } else { easel.touch_brush(place) }
  }
}

fn paint_with_finger() {
  if @resting_finger.take() is some(place) { easel.touch_brush(place) }
}

fn stop_painting() {
  easel.lift_brush()
  @resting_finger = none
}

pub fn move(event: PointerEvent) {
  // A mouse that's only hovering mustn't drag a stroke that the keys began.
  if not is_down() { easel.lift_brush() }
  place = viewer.viewpoint.place_under(event.x, event.y)
  viewer.set_hand(place)
  motion = @pointers.move(event)
  if motion is not none { paint_with_finger() }
  if easel.is_painting {
    easel.drag_brush(place)
  } else if motion is some(drag) {
    viewer.follow(drag)
  }
}

pub fn lift(event: PointerEvent) {
  is_tap = @pointers.lift(event)
  if is_tap { paint_with_finger() }
  stop_painting()
  if is_tap { cut_under(event) }
}

pub fn cut_under(event: PointerEvent) {
  place = viewer.viewpoint.place_under(event.x, event.y)
  if easel.mode == :age and support.is_showing(place) {
    gallery.inspect(place, viewer.viewpoint.reach())
  }
}

pub fn turn_wheel(event: PointerEvent) { viewer.follow(gestures.wheel(event, always_zooms: true)) }

pub fn cancel(event: PointerEvent) {
  stop_painting()
  @pointers.cancel(event)
}
