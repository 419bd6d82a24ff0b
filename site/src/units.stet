// The oil account in figures that can be read. Rounding makes no oil, and loses none.
import ./oil { Tally }

pub table Unit | label: Str {
  percent      | "Percent"
  microliters  | "Microliters"
  picoliters   | "Picoliters"
}

// The picoliters in a tenth of a microliter.
const tenth = 100_000

// The account in whole percent, in tenths of a microliter, or in picoliters.
pub fn Unit.round(self, tally: Tally) -> Tally {
  require tally.paint >= 0 and tally.canvas >= 0 and tally.air >= 0
  require tally.paint + tally.canvas + tally.air == tally.poured

  claim result.paint + result.canvas + result.air == result.poured
  claim result.paint >= 0 and result.canvas >= 0 and result.air >= 0
  claim if self == :picoliters or tally.poured == 0 { result == tally }
  claim if self == :microliters { is_rounded(result, tally, 10, 1_000_000) }
  claim if self == :percent and tally.poured > 0 { is_rounded(result, tally, 100, tally.poured) }
  claim if self == :percent {
    result.air == whole_percent(oil.share(tally.air, tally.poured))
  }

  if tally.poured == 0 { return tally }
  match self {
    :percent => {
      air = whole_percent(oil.share(tally.air, tally.poured))
      proof percent_is_near(tally.air, tally.poured)
      balance(100, air, 100 * (tally.paint - tally.canvas), tally.poured)
    }
    :microliters => balance(
      (tally.poured + tenth / 2) / tenth,
      (tally.air + tenth / 2) / tenth,
      tally.paint - tally.canvas,
      tenth,
    )
    :picoliters => tally
  }
}

// Whether each figure is less than 1 from its true amount times `scale / step`.
spec fn is_rounded(figures: Tally, tally: Tally, scale: Int, step: Int) -> Bool {
  -step < figures.paint * step - tally.paint * scale < step
    and -step < figures.canvas * step - tally.canvas * scale < step
    and -step < figures.air * step - tally.air * scale < step
    and -step < figures.poured * step - tally.poured * scale < step
}

// Divides what the air leaves between the paint and the canvas, so that the paint leads by as near
// to `lead / step` as it can. That gives each its nearest figure whenever those would add up.
fn balance(poured: Int, air: Int, lead: Int, step: Int) -> Tally {
  claim result.poured == poured
    and result.air == air
    and result.paint + result.canvas == poured - air
  claim if step > 0 and (poured - air + 1) * step + lead >= 0 {
    -step < (result.paint - result.canvas) * step - lead <= step
  }

  kept = poured - air
  paint = ((kept + 1) * step + lead) / (2 * step)
  Tally { paint, canvas: kept - paint, air, poured }
}

pub fn whole_percent(share: F64) -> Int {
  (share * 100.0).round().to_int() else panic("a share is from 0 to 1")
}

// Though it's worked out in floats, a share is less than a point from the true one.
proof fn percent_is_near(amount: Int, poured: Int) {
  require 0 <= amount <= poured and poured > 0

  spec figure = whole_percent(oil.share(amount, poured))
  claim -poured < figure * poured - 100 * amount < poured
}

// One of the figures that `round` gave.
pub fn Unit.write(self, figure: Int) -> Text {
  match self {
    :percent => "{figure}%"
    :microliters => "{(figure / 10).with_commas()}.{figure % 10}"
    :picoliters => figure.with_commas()
  }
}
