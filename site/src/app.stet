// The page.
import browser
import gpu
import graphics
import shading { Camera2d, vec2 }
import ./draw/brushwork { Brushwork }
import ./draw/scene
import ./picture { Habit, Layer }
import ./subjects/estuary
import ./support

var screen: HTMLCanvasElement? = none
var has_gpu: Bool? = none

// A browser may take its GPU away, as after a long sleep, and then have none for a while.
task find_gpu {
  loop {
    @has_gpu = await gpu.start()
    if @has_gpu == true {
      await gpu.lost()
      @has_gpu = none
    }

    await sleep(2s)
  }
}

task show {
  run while @has_gpu == true and @screen is some(canvas)

  graphics.resize_to_display(canvas)
  brushwork = Brushwork.new((Int(canvas.width) * 2).clamp(512, 2560))
  brushwork.repaint([
    Layer { habit: Habit { oil: 25, thickness: 25 }, dabs: estuary.underpainting() },
    Layer { habit: Habit { oil: 50, thickness: 80 }, dabs: estuary.body() },
    Layer { habit: Habit { oil: 30, thickness: 50 }, dabs: estuary.finish() },
  ])

  loop {
    _ = await Window.next_frame()
    graphics.resize_to_display(canvas)
    shape = vec2(F32(canvas.width), F32(canvas.height))
    size = shape * max(206 / shape.x, 162 / shape.y)
    scene.draw(
      canvas,
      brushwork,
      Camera2d { top_left: (support.size - size) / 2, size },
      vec2(0.04, 0.1),
    )
  }
}

view Page() {
  <main>
    <canvas
      role="img"
      aria-label="An oil painting in a gilt frame"
      on.mount={@screen = element}
    ></canvas>
    if @has_gpu == false { <p>"This page needs WebGPU."</p> }
  </main>
}
