// The canvas that the painting is drawn on, with its lamp.
import browser
import gpu
import graphics
import icons { Icon }
import shading { vec2 }
import extra/gestures
import extra/zoomable/buttons { Buttons }
import ../draw/scene { Scene, Shot }
import ../easel
import ../gallery
import ../viewpoint { Viewpoint, closest }

var screen: HTMLCanvasElement? = none
pub var has_gpu: Bool? = none
var viewpoint = Viewpoint.new()
var pointers = gestures.Pointers.new()

// A browser may take its GPU away, as after a long sleep, and then have none for a while.
task find_gpu {
  loop {
    @has_gpu = await gpu.start()
    if @has_gpu == true {
      await gpu.lost()
      @has_gpu = none
    }

    await sleep(2s)
  }
}

task show {
  run while @has_gpu == true and @screen is some(canvas)

  graphics.resize_to_display(canvas)
  var scene = Scene.new(canvas), seen = Seen {}
  start = await Window.next_frame()
  loop {
    now = await Window.next_frame()
    catch_up(edit scene, edit seen)
    graphics.resize_to_display(canvas)
    window_size = vec2(F32(canvas.client_width), F32(canvas.client_height))
    @viewpoint.update(window_size, (now - start) / 1000.0)
    scene.draw(canvas, shot())
  }
}

// What the scene was last told about.
data Seen { revision: Int? = none, layers: Int = 0, surveys: Int = 0 }

fn catch_up(edit scene: Scene, edit seen: Seen) {
  if seen.revision != easel.revision or seen.layers != easel.layers_showing {
    scene.brushwork.repaint(easel.layers()[..easel.layers_showing])
  }

  if seen.surveys != gallery.survey_count {
    scene.set_undercoats(gallery.undercoats)
    scene.set_survey(gallery.survey)
  }

  seen = Seen {
    revision: easel.revision,
    layers: easel.layers_showing,
    surveys: gallery.survey_count,
  }
}

fn shot() -> Shot {
  Shot { camera: @viewpoint.camera(), lamp: @viewpoint.lamp_place(), is_aged: easel.mode == :age }
}

pub view Stage() {
  live scale = @viewpoint.zoom.scale

  <div class="stage">
    <canvas
      id="painting"
      role="img"
      aria-label="An oil painting in a gilt frame"
      on.mount={@screen = element}
      on.pointerdown={@pointers.press(event)}
      on.pointermove={if @pointers.move(event) is some(motion) { @viewpoint.follow(motion) }}
      on.pointerup={@pointers.lift(event)}
      on.pointercancel={@pointers.cancel(event)}
      on.wheel.prevent={@viewpoint.follow(gestures.wheel(event, always_zooms: true))}
    ></canvas>
    if @has_gpu == false {
      <p class="notice">"This page needs WebGPU to show the painting."</p>
    } else {
      <Lamp/>
      <Buttons
        can_zoom_in={@scale < closest}
        can_zoom_out={@scale > 1.0}
        on.zoom={@viewpoint.magnify(value)}
      />
    }
  </div>
}

view Lamp() {
  var is_held = false
  live place = @viewpoint.lamp_place() * 100

  <button
    class="lamp plain"
    aria-label="Lamp"
    title="Drag the lamp, or move it with the arrow keys"
    style.left="{@place.x}%"
    style.top="{@place.y}%"
    on.pointerdown={@is_held = true}
    on.pointermove={if @is_held { @viewpoint.move_lamp(vec2(F32(event.dx), F32(event.dy))) }}
    on.pointerup={@is_held = false}
    on.pointercancel={@is_held = false}
    on.keydown.left.prevent={@viewpoint.move_lamp(vec2(-30, 0))}
    on.keydown.right.prevent={@viewpoint.move_lamp(vec2(30, 0))}
    on.keydown.up.prevent={@viewpoint.move_lamp(vec2(0, -30))}
    on.keydown.down.prevent={@viewpoint.move_lamp(vec2(0, 30))}
  >
    <Icon name={icons.lightbulb}/>
  </button>
}
