// The oil account in figures that can be read. Rounding makes no oil, and loses none.
import ./oil { Tally }

pub table Unit | label: Str {
  percent      | "Percent"
  microliters  | "Microliters"
  picoliters   | "Picoliters"
}

// The picoliters in a tenth of a microliter.
const tenth = 100_000

// The account in whole percent, in tenths of a microliter, or in picoliters.
pub fn Unit.round(self, tally: Tally) -> Tally {
  require tally.paint >= 0 and tally.canvas >= 0 and tally.air >= 0
  require tally.paint + tally.canvas + tally.air == tally.poured

  if tally.poured == 0 { return tally }
  match self {
    :percent => {
      air = whole_percent(oil.share(tally.air, tally.poured))
      balance(100, air, 100 * (tally.paint - tally.canvas), tally.poured)
    }
    :microliters => balance(
      (tally.poured + tenth / 2) / tenth,
      (tally.air + tenth / 2) / tenth,
      tally.paint - tally.canvas,
      tenth,
    )
    :picoliters => tally
  }
}

// Divides what the air leaves between the paint and the canvas, so that the paint leads by as near
// to `lead / step` as it can. That gives each its nearest figure whenever those would add up.
fn balance(poured: Int, air: Int, lead: Int, step: Int) -> Tally {
  kept = poured - air
  paint = ((kept + 1) * step + lead) / (2 * step)
  Tally { paint, canvas: kept - paint, air, poured }
}

pub fn whole_percent(share: F64) -> Int {
  (share * 100.0).round().to_int() else panic("a share is from 0 to 1")
}

// One of the figures that `round` gave.
pub fn Unit.write(self, figure: Int) -> Text {
  match self {
    :percent => "{figure}%"
    :microliters => "{(figure / 10).with_commas()}.{figure % 10}"
    :picoliters => figure.with_commas()
  }
}
