// What time does to the look of the paint: it yellows, wrinkles, and curls up beside its cracks.
import gpu
import graphics as g
import shading { Rgb, Rgba, Vec2, direction, exp, mix, noise, rgb, sin, smoothstep, tanh, vec2 }
import ../lattice { row_height }
import ../support { cells }
import ./surface { Surface }

// The share of each color of light that fully yellowed oil absorbs.
const amber = rgb(0.1, 0.36, 1.15)
const grime = rgb(0.035, 0.024, 0.015)
const dust = rgb(0.15, 0.12, 0.09)

// A picture of one color for each cell. It has two pixels to a cell, since rows are indented.
pub fn new_cell_map() -> g.Texture { g.create_writable_texture(2 * cells.columns + 1, cells.rows) }

pub fn fill_cell_map(map: g.Texture, packed: [u32], is_color: Bool = false) {
  items = gpu.Buffer.of(packed)
  map.fill((x, y) => {
    bytes = items.items()[
      min(cells.cell_in_row(min(y, cells.rows - 1), F32(x) / 2 - 0.25), items.size - 1)
    ]
    if is_color { Rgba.from_packed(bytes) } else { Rgba.from_bytes(bytes) }
  })
}

// Where a place on the canvas is in a cell map.
pub fn cell_uv(at: Vec2) -> Vec2 {
  point = support.to_lattice(at)
  vec2(
    (point.x * 2 + 1) / F32(2 * cells.columns + 1),
    (point.y / row_height + 0.5) / F32(cells.rows),
  )
}

// `condition` is from a Survey, and `crack` is what the Network drew here.
pub fn aged(fresh: Surface, at: Vec2, condition: Rgba, crack: Rgba, undercoat: Rgba) -> Surface {
  (yellowing, wrinkling) = (condition.r, condition.g)
  folds = if wrinkling > 0.02 { wrinkles(at) * smoothstep(0.02, 0.7, wrinkling) } else { 0 }

  // Dirt settles in the folds, and creeps out from the cracks.
  dirt = yellowing * (crack.g * 0.22 + max(-folds, 0) * 0.16)
  paint = fresh.color * (1 - dirt) + grime * (yellowing * 0.2)

  // A crack is a dark line in light paint, and a pale one in dark paint.
  filling = dust.mix(grime, smoothstep(0.025, 0.09, fresh.color.g + fresh.color.r * 0.4))
  floor =
    filling.mix(undercoat.rgb() * (0.1 + crack.r.powi(3) * 0.6), smoothstep(0.05, 0.35, crack.b))
  Surface {
    color: paint.mix(floor, crack.r) * tint(yellowing),
    height: fresh.height
      + folds * 0.045
      + crack.g * (0.04 + yellowing * 0.2)
      - crack.r * mix(0.035, 0.07, crack.b),
    gloss: fresh.gloss * (1 - crack.r),
  }
}

pub fn tint(yellowing: F32) -> Rgb { (amber * -yellowing).map(exp) }

// Waves of one length that run every way add up to a maze, from -1.0 to 1.0.
fn wrinkles(at: Vec2) -> F32 {
  bent = at + vec2(noise(at * 0.35), noise(at * 0.35 + 5)) * 1.1
  grain = noise(at * 0.05) * 4
  var sum: F32 = 0
  for k in 0..7 {
    angle = F32(k) * 0.449
    weight = 0.65 + sin(2 * angle + grain * 2) * 0.5
    sum += sin(bent.dot(direction(angle)) * 5.2 + F32(k * k)) * weight
  }

  tanh(sum * 0.55)
}

// Roughens the edges of the cracks.
pub fn jaggedness(at: Vec2) -> Vec2 { (vec2(noise(at * 2.6), noise(at * 2.6 + 31)) - 0.5) * 0.2 }
