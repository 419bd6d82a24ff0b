// A lamp that's held close to the wall, so that its light rakes across the paint.
import graphics as g
import shading { Camera2d, Rgb, Vec2, Vec3, exp, gray, rgb, saturate, smoothstep, vec2, vec3 }

const lamplight = rgb(1.0, 0.93, 0.8)
const roomlight = rgb(0.2, 0.215, 0.24)

// Even black paint reflects this much, so its relief shows too.
const sheen: F32 = 0.005

// How far the lamp stands from the wall, as a share of the view's width and height together.
const lamp_distance: F32 = 0.1

// `colors` has each pixel's color and gloss, and `heights` has its height. `lamp` runs from (0, 0)
// to (1, 1) across the view, so the lamp stays put as the viewer zooms in.
pub fn light(
  pixel: g.Fragment,
  colors: g.Texture,
  heights: g.Texture,
  camera: Camera2d,
  lamp: Vec2,
) -> Rgb {
  surface = colors.sample(pixel.uv)
  normal = normal_at(heights, pixel.uv, camera)
  offset = (lamp - pixel.uv) * camera.size / (camera.size.x + camera.size.y)
  to_lamp = Vec3.of(offset, lamp_distance).normalize_or_zero()

  // The eye adapts, so flat paint looks nearly as bright far from the lamp as close to it.
  beam = lamplight
    * (unshaded(heights, pixel.uv, camera, to_lamp) * (0.42 + 0.8 * exp(-offset.length() * 2.6)))
  facing = max(normal.dot(to_lamp), 0) / to_lamp.z
  lit = (surface.rgb() + sheen) * (roomlight + beam * facing)
    + beam * shine(surface, normal, to_lamp)
  halo = lamplight * (exp(-offset.length() * 40) * 0.4 + exp(-offset.length() * 11) * 0.04)
  (lit + halo).map(shoulder)
}

fn normal_at(heights: g.Texture, uv: Vec2, camera: Camera2d) -> Vec3 {
  step = vec2(0.5 / F32(heights.width), 0.5 / F32(heights.height))
  across = heights.sample(uv - vec2(step.x, 0)).r - heights.sample(uv + vec2(step.x, 0)).r
  down = heights.sample(uv - vec2(0, step.y)).r - heights.sample(uv + vec2(0, step.y)).r
  vec3(across, down, camera.size.x / F32(heights.width)).normalize_or_zero()
}

// How much of the beam gets past the ridges between here and the lamp.
fn unshaded(heights: g.Texture, uv: Vec2, camera: Camera2d, to_lamp: Vec3) -> F32 {
  here = heights.sample(uv).r
  var shadow: F32 = 0, distance: F32 = 0.2
  for _ in 0..6 {
    ray = to_lamp * distance
    overhang = heights.sample(uv + ray.xy() / camera.size).r - here - ray.z
    shadow = max(shadow, smoothstep(0, 0.03 + distance * 0.12, overhang))
    distance *= 1.8
  }

  1 - shadow * 0.9
}

// Oil reflects the lamp's own color, and gold tints it.
fn shine(surface: shading.Rgba, normal: Vec3, to_lamp: Vec3) -> Rgb {
  alignment = saturate(normal.dot((to_lamp + vec3(0, 0, 1)).normalize_or_zero()))
  metal = saturate(surface.a - 1)
  gray(alignment.powi(70) * saturate(surface.a) * 0.16)
    + surface.rgb() * (alignment.powi(14) * metal * 1.5)
}

// Lets the brightest lights fade gently to white.
fn shoulder(amount: F32) -> F32 {
  if amount < 0.6 { amount } else { 1 - 0.4 * exp((0.6 - amount) / 0.4) }
}
