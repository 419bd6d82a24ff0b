// Draws the framed picture on its wall. The first pass draws the cracks, the second finds the color
// and height at each pixel, and the third lights them.
import browser
import graphics as g
import shading { Camera2d, Vec2, rgba }
import ../survey { Lens, Survey }
import ./brushwork { Brushwork }
import ./false_color
import ./lighting
import ./marker { Marker }
import ./network { Network }
import ./patina
import ./surface { Surface }

// All that's kept on the GPU.
pub type Scene {
  pub readonly brushwork: Brushwork,
  network: Network,
  conditions: g.Texture,
  undercoats: g.Texture,
}

// `lamp` runs from (0, 0) to (1, 1) across the view.
pub data Shot { camera: Camera2d, lamp: Vec2, lens: Lens }

// The brushwork has twice the canvas's detail, for looking closely.
pub fn Scene.new(canvas: HTMLCanvasElement) -> Scene {
  Scene {
    brushwork: Brushwork.new((Int(canvas.width) * 2).clamp(512, 2560)),
    network: Network.new(),
    conditions: patina.new_cell_map(),
    undercoats: patina.new_cell_map(),
  }
}

pub fn Scene.set_undercoats(self, colors: [u32]) {
  patina.fill_cell_map(@undercoats, colors, is_color: true)
}

pub fn Scene.set_survey(edit self, survey: Survey) {
  patina.fill_cell_map(@conditions, survey.conditions)
  @network.update(survey.gaps)
}

pub fn Scene.draw(self, canvas: HTMLCanvasElement, shot: Shot, marker: Marker?) {
  var frame = g.Frame.new(canvas)
  pixel_size = shot.camera.size.x / F32(frame.width)
  cracks = frame.render_to_texture(frame.width, frame.height, shading.transparent, (edit pass) => {
    pass.camera = shot.camera
    if shot.lens != :when_new { @network.draw(edit pass, pixel_size) }
  })

  formats: [g.Format; 2] = [:rgba16_float, :r16_float]
  maps = frame.render_to_textures(frame.width, frame.height, formats, (edit pass) => {
    pass.camera = shot.camera
    pass.fill_with_output(:replace, pixel => {
      here = @surface_at(pixel.position_2d(), shot, cracks, pixel_size)
      g.Output { color: here.color.with_alpha(here.gloss), second: rgba(here.height, 0, 0, 0) }
    })
  })

  (colors, heights) = (maps[0], maps[1])
  frame.render_to_screen(shading.black, (edit pass) => {
    pass.fill(pixel => lighting.light(pixel, colors, heights, shot.camera, shot.lamp))
    pass.camera = shot.camera
    if marker is some(ring) { ring.draw(edit pass, pixel_size) }
  })
}

fn Scene.surface_at(self, at: Vec2, shot: Shot, cracks: g.Texture, pixel_size: F32) -> Surface {
  camera = shot.camera
  out = surface.beyond_picture(at)
  if out > surface.frame_width {
    return surface.wall(at, camera.top_left + shot.lamp * camera.size)
  }

  if out > 0 { return surface.frame(at) }

  fresh = surface.fresh_paint(@brushwork, at, pixel_size)
  if shot.lens == :when_new { return fresh }
  crack = cracks.sample((at + patina.jaggedness(at) - camera.top_left) / camera.size)
  uv = patina.cell_uv(at)
  condition = @conditions.sample(uv)
  aged = patina.aged(fresh, at, condition, crack, @undercoats.sample(uv))
  match shot.lens {
    :oil => false_color.oil(aged, condition, crack)
    :strain => false_color.strain(aged, condition, crack)
    :lamp | :when_new => aged
  }
}
