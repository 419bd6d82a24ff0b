// The oil account in figures that can be read. Rounding makes no oil, and loses none.
import ./oil { Tally }
import ./percent

pub table Unit | label: Str {
  percent      | "Percent"
  microliters  | "Microliters"
  picoliters   | "Picoliters"
}

// The picoliters in a tenth of a microliter.
const tenth = 100_000

// An account whose figures are whole percent, tenths of a microliter or picoliters, by its `unit`.
pub data Rounded { unit: Unit, paint: Int, canvas: Int, air: Int, poured: Int }

// One of its own figures.
pub fn Rounded.write(self, figure: Int) -> Text {
  match @unit {
    :percent => "{figure}%"
    :microliters => "{(figure / 10).with_commas()}.{figure % 10}"
    :picoliters => figure.with_commas()
  }
}

pub fn Unit.round(self, tally: Tally) -> Rounded {
  require tally.paint >= 0 and tally.canvas >= 0 and tally.air >= 0
  require tally.paint + tally.canvas + tally.air == tally.poured

  claim result.unit == self
  claim result.paint + result.canvas + result.air == result.poured
  claim result.paint >= 0 and result.canvas >= 0 and result.air >= 0
  claim if self == :picoliters or tally.poured == 0 {
    (result.paint, result.canvas, result.air, result.poured)
      == (tally.paint, tally.canvas, tally.air, tally.poured)
  }

  claim if self == :microliters { is_rounded(result, tally, 10, 1_000_000) }
  claim if self == :percent and tally.poured > 0 { is_rounded(result, tally, 100, tally.poured) }
  claim if self == :percent {
    result.air == percent.round(oil.share(tally.air, tally.poured))
  }

  if tally.poured == 0 {
    return Rounded { unit: self, paint: 0, canvas: 0, air: 0, poured: 0 }
  }

  match self {
    :percent => {
      air = percent.round(oil.share(tally.air, tally.poured))
      proof percent_is_near(tally.air, tally.poured)
      balance(self, 100, air, 100 * (tally.paint - tally.canvas), tally.poured)
    }
    :microliters => balance(
      self,
      (tally.poured + tenth / 2) / tenth,
      (tally.air + tenth / 2) / tenth,
      tally.paint - tally.canvas,
      tenth,
    )
    :picoliters => Rounded {
      unit: self,
      paint: tally.paint,
      canvas: tally.canvas,
      air: tally.air,
      poured: tally.poured,
    }
  }
}

// Whether each figure is less than 1 from its true amount times `scale / step`.
spec fn is_rounded(figures: Rounded, tally: Tally, scale: Int, step: Int) -> Bool {
  -step < figures.paint * step - tally.paint * scale < step
    and -step < figures.canvas * step - tally.canvas * scale < step
    and -step < figures.air * step - tally.air * scale < step
    and -step < figures.poured * step - tally.poured * scale < step
}

// Divides what the air leaves between the paint and the canvas, so that the paint leads by as near
// to `lead / step` as it can. That gives each its nearest figure whenever those would add up.
fn balance(unit: Unit, poured: Int, air: Int, lead: Int, step: Int) -> Rounded {
  claim result.poured == poured
    and result.air == air
    and result.paint + result.canvas == poured - air
  claim if step > 0 and (poured - air + 1) * step + lead >= 0 {
    -step < (result.paint - result.canvas) * step - lead <= step
  }

  kept = poured - air
  paint = ((kept + 1) * step + lead) / (2 * step)
  Rounded { unit, paint, canvas: kept - paint, air, poured }
}

// Though it's worked out in floats, a share is less than a point from the true one.
proof fn percent_is_near(amount: Int, poured: Int) {
  require 0 <= amount <= poured and poured > 0

  spec figure = percent.round(oil.share(amount, poured))
  claim -poured < figure * poured - 100 * amount < poured
}
