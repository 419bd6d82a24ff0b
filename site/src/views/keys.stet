// What the arrow keys do on the picture.
import browser
import shading { Vec2, vec2 }
import ../easel
import ../gallery
import ../support
import ../viewer
import ./pointer

// How far an arrow key goes when the whole picture shows, in millimeters.
const key_step: F32 = 4

pub fn press(event: KeyEvent) {
  if event.ctrl or event.alt or event.meta or pointer.is_down() { return }
  heading = heading_of(event.key) else return
  event.prevent_default()
  match easel.mode {
    :age => move_section(heading)
    :paint => move_brush(heading, event.shift)
  }
}

table heading_of(key: Str) -> Vec2? {
  "ArrowLeft"  => vec2(-1, 0)
  "ArrowRight" => vec2(1, 0)
  "ArrowUp"    => vec2(0, -1)
  "ArrowDown"  => vec2(0, 1)
  else         => none
}

fn move_section(heading: Vec2) {
  place = step_hand(gallery.inspected, heading)
  gallery.inspect(place, viewer.viewpoint.reach())
}

fn move_brush(heading: Vec2, is_pressed: Bool) {
  from = viewer.hand else viewer.viewpoint.middle()
  place = step_hand(from, heading)
  if is_pressed {
    if not easel.is_painting { easel.touch_brush(from) }
    easel.drag_brush(place)
  } else {
    easel.lift_brush()
  }
}

// Puts her hand one step from a place, with the view following it, and returns where that is.
fn step_hand(from: Vec2, heading: Vec2) -> Vec2 {
  place = support.nearest_showing(from + heading * (key_step / F32(viewer.viewpoint.zoom.scale)))
  viewer.set_hand(place)
  viewer.keep_in_sight(place)
  place
}
