// The painter's pigments, and what mixing them gives.
import shading { Rgb, exp, ln, mix, srgb }

// `drying` is how many times faster than usual a pigment's oil hardens.
pub table Pigment | label: Str     | hex: u32 | css: Literal | drying: F32 {
  lead_white      | "Lead white"   | 0xf4f1ea | "#f4f1ea"    | 2.5
  tin_yellow      | "Tin yellow"   | 0xf5c928 | "#f5c928"    | 1.8
  ochre           | "Yellow ochre" | 0xbd8432 | "#bd8432"    | 1.0
  vermilion       | "Vermilion"    | 0xd93a1c | "#d93a1c"    | 0.5
  madder          | "Madder lake"  | 0x82182c | "#82182c"    | 0.25
  ultramarine     | "Ultramarine"  | 0x1f3f9e | "#1f3f9e"    | 0.8
  verdigris       | "Verdigris"    | 0x23705c | "#23705c"    | 1.5
  umber           | "Burnt umber"  | 0x56341d | "#56341d"    | 2.5
  bone_black      | "Bone black"   | 0x1b1a1c | "#1b1a1c"    | 0.4
  bitumen         | "Bitumen"      | 0x301c10 | "#301c10"    | 0.06
}

// What's on the brush. Pigments mix by the light that they absorb, so that yellow and blue make
// green and not gray.
pub data Mixture { absorbance: Rgb, drying: F32 }

const pure_pigments: List<Mixture> = Pigment.all.map(pigment => Mixture {
  absorbance: srgb(pigment.hex).map(ln) * -1,
  drying: pigment.drying,
})

pub fn Pigment.pure(self) -> Mixture { pure_pigments[Int(self)] }

pub fn Pigment.mixed(self, other: Pigment, share: F32) -> Mixture { @pure().mixed(other, share) }

pub fn Mixture.mixed(self, other: Pigment, share: F32) -> Mixture {
  added = other.pure()
  Mixture {
    absorbance: @absorbance.mix(added.absorbance, share),
    drying: mix(@drying, added.drying, share),
  }
}

pub fn Mixture.color(self) -> Rgb { (@absorbance * -1).map(exp) }
