// The canvas that the painting is drawn on, with its lamp.
import browser
import graphics
import shading { Vec2, vec2 }
import extra/gestures
import extra/zoomable/buttons { Buttons }
import ../device
import ../draw/marker { Marker }
import ../draw/scene { Shot }
import ../easel
import ../gallery
import ../halves { Half }
import ../support
import ../viewpoint { Viewpoint, closest }
import ./divider { Divider }
import ./lamp_handle { LampHandle }
import ./scenes { Scenes }

var screen: HTMLCanvasElement? = none
var viewpoint = Viewpoint.new()
var pointers = gestures.Pointers.new()

// The place on the canvas that the pointer is over, or that the keys have gone to.
var hand: Vec2? = none

// Where a finger has landed at the easel. It may be the start of a pinch, so it paints nothing
// until it slides or lifts.
var resting_finger: Vec2? = none

task show {
  run while device.has_gpu == true and @screen is some(canvas)

  graphics.resize_to_display(canvas)
  var scenes = Scenes.new(canvas)
  start = await Window.next_frame()
  loop {
    now = await Window.next_frame()
    scenes.catch_up()
    graphics.resize_to_display(canvas)
    @viewpoint.resize(vec2(F32(canvas.client_width), F32(canvas.client_height)))
    lamp_handle.update(@viewpoint.window, (now - start) / 1000.0)
    scenes.draw(canvas, shot(), marker_on)
  }
}

fn shot() -> Shot {
  Shot {
    camera: @viewpoint.camera(),
    lamp: lamp_handle.place,
    lens: if easel.mode == :paint {
      :when_new
    } else {
      gallery.shown?.left.survey.lens else :when_new
    },
  }
}

fn marker_on(half: Half) -> Marker? {
  if easel.mode == :paint {
    return Marker { center: try @hand, radius: easel.brush.radius() }
  }

  cut = try half.of(try gallery.shown)?.section
  Marker { center: cut.center, radius: @viewpoint.fingertip() * 0.8, cut: cut.direction }
}

// ## The pointer

// At the easel the main button or one finger paints. Any other drag moves the view.
fn press(event: PointerEvent) {
  @pointers.press(event)
  stop_painting()
  if easel.mode == :paint and event.button == 0 and @pointers.count() == 1 {
    place = @viewpoint.place_under(event.x, event.y)
    if event.touch { @resting_finger = place } else { easel.touch_brush(place) }
  }
}

fn paint_with_finger() {
  if @resting_finger.take() is some(place) { easel.touch_brush(place) }
}

fn stop_painting() {
  easel.lift_brush()
  @resting_finger = none
}

fn move(event: PointerEvent) {
  // A mouse that's only hovering mustn't drag a stroke that the keys began.
  if @pointers.count() == 0 { easel.lift_brush() }
  place = @viewpoint.place_under(event.x, event.y)
  @hand = place
  motion = @pointers.move(event)
  if motion is not none { paint_with_finger() }
  if easel.is_painting {
    easel.drag_brush(place)
  } else if motion is some(drag) {
    @viewpoint.follow(drag)
  }
}

fn lift(event: PointerEvent) {
  is_tap = @pointers.lift(event)
  if is_tap { paint_with_finger() }
  stop_painting()
  if is_tap { cut_under(event) }
}

fn cut_under(event: PointerEvent) {
  place = @viewpoint.place_under(event.x, event.y)
  if easel.mode == :age and support.is_showing(place) { gallery.inspect(place, @viewpoint.reach()) }
}

fn turn_wheel(event: PointerEvent) { @viewpoint.follow(gestures.wheel(event, always_zooms: true)) }

fn cancel(event: PointerEvent) {
  stop_painting()
  @pointers.cancel(event)
}

// ## The keyboard

// How far an arrow key goes when the whole picture shows, in millimeters.
const key_step: F32 = 4

// The arrows move the cross-section, or at the easel the brush, which paints while Shift is held.
fn steer(event: KeyEvent) {
  if event.ctrl or event.alt or event.meta or @pointers.count() > 0 { return }
  heading = match event.key {
    "ArrowLeft" => vec2(-1, 0)
    "ArrowRight" => vec2(1, 0)
    "ArrowUp" => vec2(0, -1)
    "ArrowDown" => vec2(0, 1)
    else => return
  }

  event.prevent_default()
  from = if easel.mode == :age { gallery.inspected } else { @hand else @viewpoint.middle() }
  place = support.nearest_showing(from + heading * (key_step / F32(@viewpoint.zoom.scale)))
  @hand = place
  @viewpoint.keep_in_sight(place)
  if easel.mode == :age {
    gallery.inspect(place, @viewpoint.reach())
  } else if event.shift {
    if not easel.is_painting { easel.touch_brush(from) }
    easel.drag_brush(place)
  } else {
    easel.lift_brush()
  }
}

pub view Stage() {
  live scale = @viewpoint.zoom.scale

  <div class="stage">
    <canvas
      id="painting"
      role="application"
      tabindex="0"
      aria-label="An oil painting in a gilt frame"
      aria-describedby="keys"
      on.mount={@screen = element}
      on.pointerdown={press(event)}
      on.pointermove={move(event)}
      on.pointerleave={@hand = none}
      on.pointerup={lift(event)}
      on.pointercancel={cancel(event)}
      on.wheel.prevent={turn_wheel(event)}
      on.keydown={steer(event)}
      on.blur={easel.lift_brush()}
    ></canvas>
    <p id="keys">
      match easel.mode {
        :paint => "The arrow keys move the brush. Hold Shift to paint."
        :age => "The arrow keys move the cross-section."
      }
    </p>
    if device.has_gpu == false {
      <p class="notice">"This page needs WebGPU to show the painting."</p>
    } else {
      if easel.mode == :age and gallery.shown is some(shown) and shown.right is some(right) {
        <Divider
          left={Half.left.painter(shown.left.habits)}
          right={Half.right.painter(right.habits)}
          width={@viewpoint.window.x.to_int_clamped(1, 1_000_000)}
          on.tap={cut_under(value)}
          on.turn={turn_wheel(value)}
        />
      }
      <LampHandle/>
      <Buttons
        can_zoom_in={@scale < closest}
        can_zoom_out={@scale > 1.0}
        on.zoom={@viewpoint.magnify(value)}
      />
    }
  </div>
}
