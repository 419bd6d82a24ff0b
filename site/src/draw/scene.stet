// Draws the framed picture on its wall. One pass finds the color and height at each pixel, and
// another lights them.
import browser
import graphics as g
import shading { Camera2d, Vec2, rgba }
import ./brushwork { Brushwork }
import ./lighting
import ./surface

pub fn draw(canvas: HTMLCanvasElement, brushwork: Brushwork, camera: Camera2d, lamp: Vec2) {
  var frame = g.Frame.new(canvas)
  pixel_size = camera.size.x / F32(frame.width)
  formats: [g.Format; 2] = [:rgba16_float, :r16_float]
  maps = frame.render_to_textures(frame.width, frame.height, formats, (edit pass) => {
    pass.camera = camera
    pass.fill_with_output(:replace, pixel => {
      at = pixel.position_2d()
      out = surface.beyond_picture(at)
      here = if out > surface.frame_width {
        surface.wall(at, camera.top_left + lamp * camera.size)
      } else if out > 0 {
        surface.frame(at)
      } else {
        surface.fresh_paint(brushwork, at, pixel_size)
      }

      g.Output { color: here.color.with_alpha(here.gloss), second: rgba(here.height, 0, 0, 0) }
    })
  })

  (colors, heights) = (maps[0], maps[1])
  frame.render_to_screen(shading.black, (edit pass) => {
    pass.fill(pixel => lighting.light(pixel, colors, heights, camera, lamp))
  })
}
