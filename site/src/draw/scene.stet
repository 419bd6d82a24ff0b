// Draws the framed picture on its wall. The first pass draws the cracks, the second finds the color
// and height at each pixel, and the third lights them.
import browser
import graphics as g
import shading { Camera2d, Vec2, rgba }
import ../survey { Lens, Survey }
import ./brushwork { Brushwork }
import ./false_color
import ./lighting
import ./marker { Marker }
import ./network { Network }
import ./patina
import ./surface { Surface }

// All that's kept on the GPU for one painting.
pub type Scene {
  pub readonly brushwork: Brushwork,
  network: Network,
  conditions: g.Texture,
  undercoats: g.Texture,
}

// `lamp` runs from (0, 0) to (1, 1) across the view.
pub data Shot { camera: Camera2d, lamp: Vec2, lens: Lens }

// The brushwork has twice the canvas's detail, for looking closely.
pub fn Scene.new(canvas: HTMLCanvasElement) -> Scene {
  Scene.with_detail((Int(canvas.width) * 2).clamp(512, 2560))
}

// An empty one with the same detail, though the window may have been resized since.
pub fn Scene.companion(self) -> Scene { Scene.with_detail(@brushwork.colors.width) }

fn Scene.with_detail(width: g.Extent) -> Scene {
  Scene {
    brushwork: Brushwork.new(width),
    network: Network.new(),
    conditions: patina.new_cell_map(),
    undercoats: patina.new_cell_map(),
  }
}

pub fn Scene.set_undercoats(self, colors: [u32]) {
  patina.fill_cell_map(@undercoats, colors, is_color: true)
}

pub fn Scene.set_survey(edit self, survey: Survey) {
  patina.fill_cell_map(@conditions, survey.conditions)
  @network.update(survey.gaps)
}

pub fn Scene.draw(self, canvas: HTMLCanvasElement, shot: Shot, marker: Marker?) {
  var frame = g.Frame.new(canvas)
  maps = @map_out(edit frame, shot)
  frame.render_to_screen(shading.black, (edit pass) => maps.light(edit pass, shot, marker))
}

// Each is drawn just as it would be alone, and `other` is shown from the `divider` on. That goes
// from 0.0 to 1.0 across the view.
pub fn Scene.draw_beside(
  self,
  other: Scene,
  divider: F64,
  canvas: HTMLCanvasElement,
  shot: Shot,
  markers: (Marker?, Marker?),
) {
  var frame = g.Frame.new(canvas)
  (left, right) = (@map_out(edit frame, shot), other.map_out(edit frame, shot))
  (width, height) = (frame.width, frame.height)
  split = (divider * F64(width)).round().to_int_clamped(0, width)
  frame.render_to_screen(shading.black, (edit pass) => {
    pass.set_scissor(0, 0, split, height)
    left.light(edit pass, shot, markers.0)
    pass.set_scissor(split, 0, width - split, height)
    right.light(edit pass, shot, markers.1)
  })
}

// The color and the height at each pixel, in that order.
data Maps { textures: List<g.Texture>, pixel_size: F32 }

fn Scene.map_out(self, edit frame: g.Frame, shot: Shot) -> Maps {
  pixel_size = shot.camera.size.x / F32(frame.width)
  cracks = frame.render_to_texture(frame.width, frame.height, shading.transparent, (edit pass) => {
    pass.camera = shot.camera
    if shot.lens != :when_new { @network.draw(edit pass, pixel_size) }
  })

  formats: [g.Format; 2] = [:rgba16_float, :r16_float]
  textures = frame.render_to_textures(frame.width, frame.height, formats, (edit pass) => {
    pass.camera = shot.camera
    pass.fill_with_output(:replace, pixel => {
      here = @surface_at(pixel.position_2d(), shot, cracks, pixel_size)
      g.Output { color: here.color.with_alpha(here.gloss), second: rgba(here.height, 0, 0, 0) }
    })
  })

  Maps { textures, pixel_size }
}

fn Maps.light(self, edit pass: g.RenderPass, shot: Shot, marker: Marker?) {
  (colors, heights) = (@textures[0], @textures[1])
  pass.camera = shot.camera
  pass.fill(pixel => lighting.light(pixel, colors, heights, shot.camera, shot.lamp))
  if marker is some(ring) { ring.draw(edit pass, @pixel_size) }
}

fn Scene.surface_at(self, at: Vec2, shot: Shot, cracks: g.Texture, pixel_size: F32) -> Surface {
  camera = shot.camera
  out = surface.beyond_picture(at)
  if out > surface.frame_width {
    return surface.wall(at, camera.top_left + shot.lamp * camera.size)
  }

  if out > 0 { return surface.frame(at) }

  fresh = surface.fresh_paint(@brushwork, at, pixel_size)
  if shot.lens == :when_new { return fresh }
  crack = cracks.sample((at + patina.jaggedness(at) - camera.top_left) / camera.size)
  uv = patina.cell_uv(at)
  condition = @conditions.sample(uv)
  aged = patina.aged(fresh, at, condition, crack, @undercoats.sample(uv))
  match shot.lens {
    :oil => false_color.oil(aged, condition, crack)
    :strain => false_color.strain(aged, condition, crack)
    :lamp | :when_new => aged
  }
}
