// The canvas that the painting is drawn on at each frame, and the controls that lie over it.
import browser
import graphics
import shading { vec2 }
import extra/zoomable/buttons { Buttons }
import ../device
import ../draw/marker { Marker }
import ../draw/scene { Shot }
import ../easel
import ../gallery
import ../halves { Half }
import ../viewer
import ../viewpoint { closest }
import ./divider { Divider }
import ./keys
import ./lamp_handle { LampHandle }
import ./pointer
import ./scenes { Scenes }

var screen: HTMLCanvasElement? = none

task show {
  run while device.has_gpu == true and @screen is some(canvas)

  graphics.resize_to_display(canvas)
  var scenes = Scenes.new(canvas)
  start = await Window.next_frame()
  loop {
    now = await Window.next_frame()
    scenes.catch_up()
    graphics.resize_to_display(canvas)
    viewer.resize(vec2(F32(canvas.client_width), F32(canvas.client_height)))
    lamp_handle.update(viewer.viewpoint.window, (now - start) / 1000.0)
    scenes.draw(canvas, shot(), marker_on)
  }
}

fn shot() -> Shot {
  Shot {
    camera: viewer.viewpoint.camera(),
    lamp: lamp_handle.place,
    lens: if easel.mode == :paint {
      :when_new
    } else {
      gallery.shown?.left.survey.lens else :when_new
    },
  }
}

fn marker_on(half: Half) -> Marker? {
  if easel.mode == :paint {
    return Marker { center: try viewer.hand, radius: easel.brush.radius() }
  }

  cut = try half.of(try gallery.shown)?.section
  Marker { center: cut.center, radius: viewer.viewpoint.fingertip() * 0.8, cut: cut.direction }
}

pub view Stage() {
  live scale = viewer.viewpoint.zoom.scale

  <div class="stage">
    <canvas
      id="painting"
      role="application"
      tabindex="0"
      aria-label="An oil painting in a gilt frame"
      aria-describedby="keys"
      on.mount={@screen = element}
      on.pointerdown={pointer.press(event)}
      on.pointermove={pointer.move(event)}
      on.pointerleave={viewer.set_hand(none)}
      on.pointerup={pointer.lift(event)}
      on.pointercancel={pointer.cancel(event)}
      on.wheel.prevent={pointer.turn_wheel(event)}
      on.keydown={keys.press(event)}
      on.blur={easel.lift_brush()}
    ></canvas>
    <p id="keys">
      match easel.mode {
        :paint => "The arrow keys move the brush. Hold Shift to paint."
        :age => "The arrow keys move the cross-section."
      }
    </p>
    if device.has_gpu == false {
      <p class="notice">"This page needs WebGPU to show the painting."</p>
    } else {
      if easel.mode == :age and gallery.shown is some(shown) and shown.right is some(right) {
        <Divider
          left={Half.left.painter(shown.left.habits)}
          right={Half.right.painter(right.habits)}
          width={viewer.viewpoint.window.x.to_int_clamped(1, 1_000_000)}
          on.tap={pointer.cut_under(value)}
          on.turn={pointer.turn_wheel(value)}
        />
      }
      <LampHandle/>
      <Buttons
        can_zoom_in={@scale < closest}
        can_zoom_out={@scale > 1.0}
        on.zoom={viewer.magnify(value)}
      />
    }
  </div>
}
