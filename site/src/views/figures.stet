// A painting's findings in words.
import ../calendar
import ../findings { Findings }
import ../painting { Painting }
import ../percent
import ../survey { Lens, Survey }
import ../units { Unit }

pub table Figure | label: Str    | is_number: Bool {
  first_crack    | "First crack" | true
  meters         | "Cracks"      | true
  width          | "Width"       | true
  cause          | "Mostly from" | false
  wrinkled       | "Wrinkled"    | true
  oil_lost       | "Oil lost"    | true
}

pub fn Figure.of(self, found: Findings) -> Text {
  match self {
    :first_crack => found.first_crack_day.map(calendar.describe) else "None"
    :meters => "{found.crack_meters.to_fixed(1)} m"
    :width => found.width.map(microns => "{microns} µm") else "None"
    :cause => "{found.commonest_cause?.title else "Nothing"}"
    :wrinkled => percent.write(found.wrinkled)
    :oil_lost => percent.write(found.oil_lost)
  }
}

// In percent, the account's "Lost to the air" reads just as "Oil lost" does.
pub proof fn air_is_oil_lost(painting: Painting, lens: Lens) {
  claim if Survey.of(painting, lens) returns seen
      and Unit.percent.round(seen.tally) returns figures
      and Findings.of(painting) returns found
      and Figure.oil_lost.of(found) returns words {
    figures.write(figures.air) == words
  }
}
