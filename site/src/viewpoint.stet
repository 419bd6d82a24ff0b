// Which part of the wall the viewer is looking at.
import shading { Camera2d, Vec2, vec2 }
import extra/gestures { Motion }
import extra/zoomable/zoom { Extent, Zoom }
import ./support

// The frame and some wall show round the picture, for this many millimeters.
const surround: F32 = 15
const whole = support.size + 2 * surround
pub const closest = 7.0

// `window` is the view's size in pixels.
pub type Viewpoint { pub readonly zoom: Zoom = Zoom.new(), pub readonly window: Vec2 = vec2(1, 1) }

pub fn Viewpoint.new() -> Viewpoint { Viewpoint {} }

pub fn Viewpoint.resize(edit self, window: Vec2) { @window = window.max(vec2(1, 1)) }

fn Viewpoint.extents(self) -> (Extent, Extent) {
  fitted = whole * min(@window.x / whole.x, @window.y / whole.y)
  (Extent.new(@window.x, fitted.x), Extent.new(@window.y, fitted.y))
}

pub fn Viewpoint.follow(edit self, motion: Motion) {
  (across, down) = @extents()
  @zoom.follow(motion, across, down, closest)
}

pub fn Viewpoint.magnify(edit self, scale: F64) {
  @follow(Motion { x: @window.x / 2, y: @window.y / 2, scale })
}

// Slides the view no farther than it takes to have this place a little way inside it.
pub fn Viewpoint.keep_in_sight(edit self, place: Vec2) {
  view = @camera()
  share = (place - view.top_left) / view.size
  slide = (share.max(vec2(0.05, 0.05)).min(vec2(0.95, 0.95)) - share) * @window
  @follow(Motion { x: @window.x / 2, y: @window.y / 2, dx: slide.x, dy: slide.y })
}

// The place on the canvas that's under a pixel.
pub fn Viewpoint.place_under(self, x: F64, y: F64) -> Vec2 {
  (across, down) = @extents()
  share = vec2(
    F32(zoom.point_at(x, @zoom.x, @zoom.scale, across)),
    F32(zoom.point_at(y, @zoom.y, @zoom.scale, down)),
  )
  share * whole - surround
}

pub fn Viewpoint.middle(self) -> Vec2 { @place_under(@window.x / 2, @window.y / 2) }

// How many millimeters of the canvas a fingertip covers on the screen.
pub fn Viewpoint.fingertip(self) -> F32 { @place_under(14.0, 0.0).x - @place_under(0.0, 0.0).x }

// How far from a click a crack may be, in millimeters. That's measured to the middle of a cell's
// side, and a crack is drawn straightened and widened, so even a close view needs over a cell.
pub fn Viewpoint.reach(self) -> F32 { max(@fingertip(), 1.25) }

pub fn Viewpoint.camera(self) -> Camera2d {
  top_left = @place_under(0.0, 0.0)
  Camera2d { top_left, size: @place_under(@window.x, @window.y) - top_left }
}
