// A jug and some lemons on a stone ledge, in the Dutch manner.
import shading { Vec2, direction, exp, noise, saturate, sin, smoothstep, vec2, vec3 }
import ../paints { Pigment }
import ../picture { Dab }
import ./painter {
  Area, Touch, around, billow, boundless, ellipse, everywhere, fill, line, polygon,
}

const ledge_back: F32 = 92
const ledge_front: F32 = 112
const jug_middle: F32 = 112

// `tilt` is in radians.
data Fruit { center: Vec2, radii: Vec2, tilt: F32, skin: Pigment }

// They're listed from the back to the front.
const fruits: List<Fruit> = [
  Fruit { center: vec2(72, 85), radii: vec2(15, 11.5), tilt: -0.45, skin: :tin_yellow },
  Fruit { center: vec2(44, 93), radii: vec2(16, 12), tilt: 0.2, skin: :tin_yellow },
  Fruit { center: vec2(146, 96), radii: vec2(11.5, 11), tilt: 0, skin: :vermilion },
  Fruit { center: vec2(82, 101), radii: vec2(13, 9.5), tilt: 0.05, skin: :tin_yellow },
]

pub fn underpainting() -> List<Dab> {
  var dabs = List<Dab>()
  mixture = Pigment.lead_white.mixed(:ochre, 0.6)
  fill(edit dabs, everywhere, 9, _ => Touch { depth: boundless, mixture, heading: 0.7 })
  dabs
}

pub fn body() -> List<Dab> {
  var dabs = List<Dab>()
  fill(edit dabs, everywhere, 3, wall)
  fill(edit dabs, everywhere, 2, ledge)
  fill(edit dabs, Area { low: vec2(10, 88), high: vec2(110, 135) }, 1.6, cloth)
  fill(edit dabs, around(vec2(118, 62), vec2(42, 44)), 1.3, jug)
  dabs
}

pub fn finish() -> List<Dab> {
  var dabs = List<Dab>()
  fill(edit dabs, everywhere, 2.6, gloom)
  add_leaf(edit dabs, vec2(52, 73), 0.7)
  add_leaf(edit dabs, vec2(27, 83), 0.35)
  for fruit in fruits {
    fill(edit dabs, around(fruit.center, fruit.radii + 5), 1.2, at => fruit.touch(at))
    add_highlight(edit dabs, fruit.center - fruit.radii * 0.4)
  }

  add_leaf(edit dabs, vec2(108, 106), -0.15)
  add_highlight(edit dabs, vec2(101, 61))
  dabs
}

// ## The room

fn daylight(at: Vec2) -> F32 {
  exp(-((at - vec2(40, 52)) / vec2(68, 52)).length_squared()) + (billow(at * 0.07) - 0.5) * 0.14
}

// The shadows are laid in with bitumen, which is still wet when they're darkened.
fn wall(at: Vec2) -> Touch {
  light = daylight(at)
  mixture = Pigment.ochre
    .mixed(:verdigris, 0.25)
    .mixed(:lead_white, light * 0.3)
    .mixed(:bitumen, smoothstep(1.1, 0.1, light) * 0.92)
  if light > 0.17 {
    return Touch { depth: ledge_back + 3 - at.y, mixture, heading: -0.9 }
  }

  Touch {
    depth: ledge_back + 3 - at.y,
    mixture: Pigment.vermilion.mixed(:ochre, 0.35).mixed(:bitumen, 0.3),
  }
}

fn gloom(at: Vec2) -> Touch {
  light = daylight(at)
  Touch {
    depth: min(min((0.26 - light) * 70, ledge_back - at.y), -max(jug_depth(at), handle_depth(at))),
    mixture: Pigment.umber.mixed(:verdigris, 0.2).mixed(:bone_black, saturate(0.85 - light * 2.2)),
    heading: -0.9,
  }
}

// The shade that the jug and the fruit cast to their right.
fn shadow(at: Vec2) -> F32 {
  var depth = ellipse(at, vec2(130, 98), vec2(32, 5))
  for fruit in fruits {
    foot = fruit.center + vec2(6, fruit.radii.y - 1.5)
    depth = max(depth, ellipse(at, foot, vec2(fruit.radii.x, 3.5)))
  }

  smoothstep(-2, 2, depth)
}

fn ledge(at: Vec2) -> Touch {
  darkness = if at.y > ledge_front {
    0.55 + (at.y - ledge_front) * 0.02
  } else {
    at.x / 600 + shadow(at) * 0.55
  }

  stone = Pigment.ochre.mixed(:lead_white, 0.25).mixed(:umber, 0.3 + noise(at * 0.2) * 0.25)
  Touch { depth: at.y - ledge_back, mixture: stone.mixed(:bone_black, saturate(darkness)) }
}

fn cloth(at: Vec2) -> Touch {
  top = polygon(at, [vec2(30, 94), vec2(92, 94), vec2(102, 115), vec2(16, 115)])
  drop = polygon(at, [vec2(17, 109), vec2(101, 109), vec2(93, 140), vec2(22, 140)])
  is_hanging = at.y > ledge_front
  fold = sin(at.x * 0.3 + noise(at * 0.06) * 5) * 0.5 + 0.5
  darkness = if is_hanging { 0.08 + fold * fold * 0.26 } else { fold * 0.04 + shadow(at) * 0.42 }
  Touch {
    depth: max(top, drop),
    mixture: Pigment.lead_white.mixed(:umber, darkness * 0.8).mixed(:ultramarine, darkness * 0.4),
    heading: if is_hanging { 1.57 } else { 0 },
    load: 1.4 - darkness * 2,
  }
}

// ## The things on the ledge

fn jug_radius(y: F32) -> F32 {
  9 + 16 * exp(-((y - 73) / 21).powi(2)) + 4 * smoothstep(36, 24, y)
}

fn jug_depth(at: Vec2) -> F32 {
  min(jug_radius(at.y) - (at.x - jug_middle).abs(), min(at.y - 24, 101 - at.y))
}

fn handle_depth(at: Vec2) -> F32 { 2.3 - ellipse(at, vec2(131, 50), vec2(14, 17)).abs() }

// It's white, with blue bands and a wreath of blue flowers.
fn jug(at: Vec2) -> Touch {
  across = shading.clamp((at.x - jug_middle) / jug_radius(at.y), -1, 1)
  height = at.y - (1 - across * across) * 2.5
  flowers = smoothstep(0.25, 0.55, sin(across * 7) * sin(height * 0.36 + 2))
    * smoothstep(14, 11, (height - 71).abs())
  bands =
    smoothstep(1.6, 0.8, min(min((height - 53).abs(), (height - 90).abs()), (height - 30).abs()))
  blue = if jug_depth(at) > 0 { max(flowers, bands) } else { 0 }
  shade = saturate((across + 0.4).powi(2) * 0.3 + smoothstep(84, 104, at.y) * 0.2)
  Touch {
    depth: max(jug_depth(at), handle_depth(at)),
    mixture: Pigment.lead_white
      .mixed(:ultramarine, 0.03 + blue * 0.8)
      .mixed(:umber, shade * 0.6)
      .mixed(:bone_black, shade * 0.4),
    heading: -across * 0.5,
    load: 1.3 - shade,
  }
}

// A fruit is shaded as a ball that's lit from the upper left. A lemon has a nub at each end.
fn Fruit.touch(self, at: Vec2) -> Touch {
  local = (at - @center).rotate(direction(-@tilt))
  nubs = if @skin == :tin_yellow {
    ellipse(local, Vec2.zero(), vec2(@radii.x + 3.5, 4))
  } else {
    -9
  }

  round = (at - @center) / @radii
  normal = vec3(round.x, round.y, saturate(1 - round.length_squared()).sqrt())
  light = saturate(normal.dot(vec3(-0.55, -0.55, 0.63)) * 0.8 + 0.25)
  Touch {
    depth: max(ellipse(local, Vec2.zero(), @radii), nubs),
    mixture: @skin
      .mixed(:lead_white, light.powi(6) * 0.25)
      .mixed(:umber, (1 - light).powi(2) * 0.9),
    heading: round.y.atan2(round.x) + 1.57,
    load: 0.8 + light,
  }
}

fn add_highlight(edit dabs: List<Dab>, at: Vec2) {
  line(edit dabs, at, at + vec2(1.8, -1.1), 1, Pigment.lead_white.pure())
}

fn add_leaf(edit dabs: List<Dab>, center: Vec2, tilt: F32) {
  fill(edit dabs, around(center, vec2(13, 11)), 1, at => {
    local = (at - center).rotate(direction(-tilt))
    Touch {
      depth: 4.4 * (1 - (local.x / 12).powi(2)) - local.y.abs(),
      mixture: Pigment.verdigris.mixed(if local.y < 0 { :tin_yellow } else { :umber }, 0.3),
      heading: tilt + shading.sign(local.y) * 0.5,
    }
  })
}
