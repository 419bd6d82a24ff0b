// Paints the picture with what can't be seen. The page's legends use the same colors.
import shading { Rgb, Rgba, saturate, smoothstep, srgb }
import ./surface { Surface }

const no_oil = srgb(0x0a0d1c)
const hard_oil = srgb(0x1fb09c)
const wet_oil = srgb(0xffb81f)

const slack = srgb(0x141a4a)
const taut = srgb(0xb8356b)
const breaking = srgb(0xffe27a)

// `condition` is from a Survey through the same lens, and `crack` is what the Network drew here.
pub fn oil(aged: Surface, condition: Rgba, crack: Rgba) -> Surface {
  (amount, wetness) = (condition.b, condition.a)
  color = no_oil.mix(hard_oil.mix(wet_oil, smoothstep(0, 0.6, wetness)), amount.powi(4) * 1.3)
  flattened(aged, color * (1 - crack.r))
}

pub fn strain(aged: Surface, condition: Rgba, crack: Rgba) -> Surface {
  load = condition.b
  color = slack.mix(taut, saturate(load / 0.7).powi(2)).mix(breaking, smoothstep(0.65, 1.05, load))
  flattened(aged, color * (1 - saturate(crack.r * 1.4)))
}

// A little of the brushwork is left, so that the picture can still be made out.
fn flattened(aged: Surface, color: Rgb) -> Surface {
  Surface { color: color * (0.75 + aged.color.g * 0.5), height: aged.height * 0.35, gloss: 0 }
}
