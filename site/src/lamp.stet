// Where the lamp is. Its place runs from (0, 0) to (1, 1) across the view.
import shading { Vec2, direction, sin, vec2 }

// Its middle keeps this many pixels from the zoom buttons, and from the bottom of the view, which
// the slider overlaps.
const room: F32 = 30

// `window` is the view's size in pixels, and `buttons` is how much of its bottom right corner the
// zoom buttons take. `put_at` is none until the viewer has put the lamp somewhere.
pub type Lamp {
  window: Vec2 = vec2(1, 1),
  buttons: Vec2 = Vec2.zero(),
  put_at: Vec2? = none,
  seconds: F64 = 0.0,
}

pub fn Lamp.new() -> Lamp { Lamp {} }

pub fn Lamp.update(edit self, window: Vec2, seconds: F64) {
  (@window, @seconds) = (window, seconds)
}

pub fn Lamp.set_buttons(edit self, size: Vec2) { @buttons = size }

// Left to itself, it swings slowly between the left side and the top.
pub fn Lamp.place(self) -> Vec2 {
  if @put_at is some(place) { return @clear_of_controls(place) }
  heading = direction(-2.45 + sin(F32(@seconds / 11.0)) * 0.75)
  heading / heading.max_abs_component() * 0.46 + 0.5
}

// The nearest place where it's clear of the controls. That changes with the window's size.
fn Lamp.clear_of_controls(self, place: Vec2) -> Vec2 {
  corner = (@window - @buttons - room) / @window
  left = vec2(min(place.x, corner.x), min(place.y, 1 - room / @window.y))
  above = vec2(place.x, min(place.y, corner.y))
  [left, above].min_by(clear => ((clear - place) * @window).length()) else never
}

pub fn Lamp.move(edit self, pixels: Vec2) {
  @put_at = (@place() + pixels / @window).max(vec2(0.02, 0.02)).min(vec2(0.98, 0.98))
}
