// Sailing barges on an estuary at sunset.
import shading { Vec2, exp, noise, random, saturate, sin, smoothstep, vec2 }
import ../paints { Mixture, Pigment }
import ../picture { Dab }
import ./painter { Area, Touch, around, billow, boundless, everywhere, fill, line, polygon }

const horizon: F32 = 88
const sun = vec2(108, 70)

pub fn underpainting() -> List<Dab> {
  var dabs = List<Dab>()
  fill(edit dabs, everywhere, 9, at => Touch {
    depth: boundless,
    mixture: Pigment.lead_white
      .mixed(:ochre, 0.8 - glow(at) * 0.5)
      .mixed(:umber, at.y / 400 + 0.02),
    heading: -0.6,
  })

  dabs
}

pub fn body() -> List<Dab> {
  var dabs = List<Dab>()
  fill(edit dabs, everywhere, 2.6, at => Touch {
    depth: horizon + 3 - at.y,
    mixture: sky(at),
    heading: drift(at),
    load: 0.7 + glow(at) * 0.9,
  })

  fill(edit dabs, everywhere, 1.7, at => Touch {
    depth: at.y - horizon,
    mixture: water(at),
    load: 0.8,
  })

  // The painter lays the dark masses in with slow reds, which are still wet when she covers them.
  fill(edit dabs, everywhere, 2.4, at => Touch {
    depth: cloud_depth(at) - 3.5,
    mixture: Pigment.madder.mixed(:ultramarine, 0.4).mixed(:lead_white, 0.12),
    heading: drift(at),
  })

  fill(edit dabs, everywhere, 2.4, at => Touch {
    depth: bank_depth(at) - 1,
    mixture: Pigment.vermilion.mixed(:ochre, 0.45).mixed(:bitumen, 0.2),
    load: 1.2,
  })

  dabs
}

pub fn finish() -> List<Dab> {
  var dabs = List<Dab>()
  fill(edit dabs, everywhere, 1.9, cloud)
  fill(edit dabs, around(sun, vec2(8, 8)), 1.6, at => Touch {
    depth: 5.2 - (at - sun).length(),
    mixture: Pigment.lead_white.pure(),
    heading: (at.y - sun.y).atan2(at.x - sun.x) + 1.57,
    load: 2.2,
  })

  fill(edit dabs, Area { low: vec2(-3, 78), high: vec2(179, 92) }, 1.1, far_shore)
  add_glints(edit dabs)
  add_barge(edit dabs, vec2(142, 95), 0.42)
  add_barge(edit dabs, vec2(84, 91.5), 0.22)
  add_barge(edit dabs, vec2(50, 104), 1)
  fill(edit dabs, everywhere, 1.7, bank)
  dabs
}

// ## The sky

fn glow(at: Vec2) -> F32 { exp(-((at - sun) * vec2(0.7, 1.15)).length() / 30) }

// The strokes of the sky sweep round the sun.
fn drift(at: Vec2) -> F32 { (at.x - sun.x) * 0.003 + (noise(at * 0.04) - 0.5) * 0.7 }

fn sky(at: Vec2) -> Mixture {
  height = saturate((horizon - at.y) / horizon)
  blue = smoothstep(0.12, 1.1, height) * (1 - glow(at)) * 0.52 + noise(at * 0.3) * 0.03
  Pigment.lead_white
    .mixed(:ultramarine, blue)
    .mixed(:verdigris, blue * 0.15)
    .mixed(:umber, 0.04 * (1 - glow(at)))
    .mixed(
      :tin_yellow,
      saturate(glow(at) * 0.5 + 0.17 - height * 0.5) * smoothstep(1, 0.55, glow(at)),
    )
    .mixed(:vermilion, smoothstep(0.34, 0, height) * (0.3 - glow(at) * 0.28))
}

fn cloud_depth(at: Vec2) -> F32 {
  bank = max(
    painter.ellipse(at, vec2(152, 27), vec2(46, 14)),
    painter.ellipse(at, vec2(30, 22), vec2(50, 9)) - 1,
  )
  streaks = painter.ellipse(at, vec2(140, 55), vec2(38, 2)) - 1
  max(bank, streaks) + (billow(at * vec2(0.06, 0.13)) - 0.5) * 17
}

// A cloud is gold where it faces the sun, and mauve in its own shadow.
fn cloud(at: Vec2) -> Touch {
  depth = cloud_depth(at)
  lit = saturate(0.45 + (depth - cloud_depth(at + vec2(0, 4))) * 0.13 - depth * 0.025)
  mixture = Pigment.lead_white
    .mixed(:tin_yellow, lit * 0.14)
    .mixed(:vermilion, 0.04 + lit * (1 - lit) * 0.5)
    .mixed(:ultramarine, (1 - lit).powi(2) * 0.24)
  Touch {
    depth,
    mixture,
    heading: drift(at) + (noise(at * 0.2) - 0.5) * 0.9,
    load: 0.8 + lit * 0.7,
  }
}

// ## The water and the land

fn water(at: Vec2) -> Mixture {
  nearness = saturate((at.y - horizon) / 44)
  swell = noise(at * vec2(0.05, 0.55))
  path = exp(-((at.x - sun.x) / (9 + nearness * 16)).powi(2))
  sky(vec2(at.x, horizon - (at.y - horizon) * 1.3 - swell * 8))
    .mixed(:verdigris, (0.03 + nearness * 0.2 + swell * 0.08) * (1 - path))
    .mixed(:ultramarine, (0.04 + swell * 0.12) * (1 - path))
    .mixed(:umber, (0.08 + nearness * 0.14) * (1 - path))
    .mixed(:ochre, path * 0.2)
}

fn far_shore(at: Vec2) -> Touch {
  rise = billow(vec2(at.x * 0.07, 4)) * 9 * smoothstep(12, 60, (at.x - sun.x).abs())
  Touch {
    depth: min(horizon + 1 - at.y, at.y - horizon + rise),
    mixture: Pigment.lead_white
      .mixed(:ultramarine, 0.27)
      .mixed(:umber, 0.25)
      .mixed(:ochre, glow(at)),
  }
}

fn add_glints(edit dabs: List<Dab>) {
  for k in 0..80 {
    nearness = random(k + 500).powi(2)
    at = vec2(sun.x + (random(k + 700) - 0.5) * (9 + nearness * 30), horizon + 1.5 + nearness * 34)
    half = vec2(0.8 + random(k + 900) * (1.5 + nearness * 3), 0)
    mixture = Pigment.lead_white.mixed(:tin_yellow, random(k) * 0.45)
    line(edit dabs, at - half, at + half, 0.35 + nearness * 0.35, mixture)
  }
}

fn bank_depth(at: Vec2) -> F32 {
  edge = 108 + smoothstep(176, 84, at.x) * 30 + (billow(at * vec2(0.09, 0.2)) - 0.5) * 9
  at.y - edge
}

fn bank(at: Vec2) -> Touch {
  depth = bank_depth(at)
  lit = smoothstep(5, 0, depth) * 0.45 + noise(at * vec2(0.15, 0.4)) * 0.25
  mixture = Pigment.umber.mixed(:verdigris, 0.45).mixed(:bone_black, 0.35).mixed(:ochre, lit)
  Touch { depth, mixture, heading: -0.3 + sin(at.x * 0.3) * 0.3 }
}

// ## The boats

// `keel` is the middle of the waterline. The shapes are those of a barge whose scale is 1.0.
fn add_barge(edit dabs: List<Dab>, keel: Vec2, scale: F32) {
  area = around(keel - vec2(0, 20) * scale, vec2(32, 48) * scale)
  haze = (1 - scale) * 0.5
  dark = Pigment.umber.mixed(:bone_black, 0.55).mixed(:lead_white, haze)
  fill(edit dabs, area, 0.9, at => reflection((at - keel) / scale, water(at), scale))
  fill(edit dabs, area, 0.8 + scale * 0.7, at => sails((at - keel) / scale, haze, scale))
  fill(edit dabs, area, 1.1, at => Touch {
    depth: polygon((at - keel) / scale, [vec2(-23, -6), vec2(25, -8), vec2(19, 1), vec2(-20, 1)])
      * scale,
    mixture: dark.mixed(:ochre, smoothstep(-3, -8, (at.y - keel.y) / scale) * 0.35),
  })

  masthead = keel + vec2(3, -64) * scale
  line(edit dabs, keel + vec2(3, -5) * scale, masthead, 0.3 + scale * 0.3, dark)
  line(edit dabs, keel + vec2(31, -10) * scale, masthead + vec2(0, 5) * scale, 0.22, dark)
  line(edit dabs, keel + vec2(31, -10) * scale, keel + vec2(20, -6) * scale, scale * 0.5, dark)
  line(edit dabs, masthead, masthead + vec2(-6, 1) * scale, scale * 0.8, Pigment.vermilion.pure())
}

fn sails(at: Vec2, haze: F32, scale: F32) -> Touch {
  main = polygon(at, [vec2(-17, -57), vec2(2, -46), vec2(2, -10), vec2(-24, -12)])
  jib = polygon(at, [vec2(5, -55), vec2(28, -11), vec2(5, -12)])
  folds = noise(vec2(at.x * 0.35 + at.y * 0.04, at.y * 0.03))
  cloth = if main > jib {
    Pigment.vermilion.mixed(:ochre, 0.3).mixed(:umber, saturate(folds * 0.5 - at.x * 0.014))
  } else {
    Pigment.lead_white
      .mixed(:ochre, 0.25 + folds * 0.3)
      .mixed(:umber, smoothstep(16, 4, at.x) * 0.25)
  }

  Touch { depth: max(main, jib) * scale, mixture: cloth.mixed(:lead_white, haze), heading: 1.6 }
}

fn reflection(at: Vec2, surface: Mixture, scale: F32) -> Touch {
  ripple = sin(at.y * 1.5) * 2 + (noise(at * vec2(0.1, 0.9)) - 0.5) * 12
  fade = smoothstep(24, 0, at.y)
  Touch {
    depth: min(at.y + 1, fade * 20 + ripple - (at.x + at.y * 0.4).abs()) * scale,
    mixture: surface
      .mixed(:vermilion, smoothstep(3, 9, at.y) * 0.3)
      .mixed(:umber, 0.2 + fade * scale * 0.55),
    load: 0.7,
  }
}
