// The canvas that the painting is drawn on.
import browser
import gpu
import graphics
import shading { Camera2d, vec2 }
import ./draw/scene { Scene, Shot }
import ./easel
import ./gallery
import ./support

var screen: HTMLCanvasElement? = none
var has_gpu: Bool? = none

// A browser may take its GPU away, as after a long sleep, and then have none for a while.
task find_gpu {
  loop {
    @has_gpu = await gpu.start()
    if @has_gpu == true {
      await gpu.lost()
      @has_gpu = none
    }

    await sleep(2s)
  }
}

task show {
  run while @has_gpu == true and @screen is some(canvas)

  graphics.resize_to_display(canvas)
  var scene = Scene.new(canvas), surveys_seen = 0
  scene.brushwork.repaint(easel.layers)
  loop {
    _ = await Window.next_frame()
    if gallery.survey_count != surveys_seen {
      surveys_seen = gallery.survey_count
      scene.set_undercoats(gallery.undercoats)
      scene.set_survey(gallery.survey)
    }

    graphics.resize_to_display(canvas)
    shape = vec2(F32(canvas.width), F32(canvas.height))
    size = shape * max(206 / shape.x, 162 / shape.y)
    camera = Camera2d { top_left: (support.size - size) / 2, size }
    scene.draw(canvas, Shot { camera, lamp: vec2(0.04, 0.1) })
  }
}

pub view Stage() {
  <canvas
    role="img"
    aria-label="An oil painting in a gilt frame"
    on.mount={@screen = element}
  ></canvas>
  if @has_gpu == false { <p>"This page needs WebGPU."</p> }
}
