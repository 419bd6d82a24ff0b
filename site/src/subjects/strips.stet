// A conservator's test panel. It has a strip of each pigment, with bands of other paint across
// them.
import shading { Vec2, vec2 }
import ../paints { Pigment }
import ../picture { Dab }
import ./painter { Area, Touch, fill }

pub fn underpainting() -> List<Dab> {
  var dabs = List<Dab>()
  add_patch(edit dabs, Area { low: vec2(4, 14), high: vec2(172, 118) }, :lead_white, 0)
  dabs
}

pub fn body() -> List<Dab> {
  var dabs = List<Dab>()
  for pigment in Pigment.all {
    left = 6.5 + F32(Int(pigment)) * 16.4
    add_patch(edit dabs, Area { low: vec2(left, 7), high: vec2(left + 15.4, 125) }, pigment, 1.57)
  }

  dabs
}

pub fn finish() -> List<Dab> {
  var dabs = List<Dab>()
  add_patch(edit dabs, Area { low: vec2(4, 19), high: vec2(172, 47) }, :lead_white, 0)
  add_patch(edit dabs, Area { low: vec2(4, 85), high: vec2(172, 113) }, :verdigris, 0)
  dabs
}

fn add_patch(edit dabs: List<Dab>, area: Area, pigment: Pigment, heading: F32) {
  fill(edit dabs, area, 3, at => Touch {
    depth: depth_in(area, at),
    mixture: pigment.pure(),
    heading,
  })
}

fn depth_in(area: Area, at: Vec2) -> F32 {
  nearest = (at - area.low).min(area.high - at)
  min(nearest.x, nearest.y)
}
