// The two sides of a comparison, and what tells them apart.
import fields
import ./exhibit { Report, Reports }
import ./habits { Manner }
import ./picture { Habit }
import ./strata { Tier }

pub table Half | nameless: Str {
  left         | "You"
  right        | "Pinned"
}

pub fn Half.of(self, reports: Reports) -> read Report? {
  match self {
    :left => reports.left
    :right => try reports.right
  }
}

pub fn Half.painter(self, chosen: [Habit; 3]) -> Text {
  "{Manner.of(chosen)?.label else @nameless}"
}

// A line of the table that compares them.
pub data Line { label: Text, left: Text, right: Text }

pub Line is fields.Fields

// Just the habits that differ, from the bottom layer up.
pub fn differences(left: [Habit; 3], right: [Habit; 3]) -> List<Line> {
  claim result.is_empty() == (left == right)

  var lines = List<Line>()
  for k, tier in Tier.all {
    (one, other) = (left[k], right[k])
    if one.oil != other.oil {
      lines.push(Line { label: "{tier.label} oil", left: "{one.oil}%", right: "{other.oil}%" })
    }

    if one.thickness != other.thickness {
      lines.push(Line {
        label: "{tier.label} depth",
        left: "{one.thickness} µm",
        right: "{other.thickness} µm",
      })
    }

    if one.wait != other.wait {
      lines.push(Line { label: "{tier.label} wait", left: one.wait.label, right: other.wait.label })
    }
  }

  lines
}

expect differences(Manner.hasty.habits(), Manner.careful.habits())
    .map(line => "{line.label}: {line.left}, {line.right}")
  == [
    "Underpainting oil: 25%, 24%",
    "Underpainting wait: A month, Half a year",
    "Body oil: 55%, 35%",
    "Body depth: 90 µm, 55 µm",
    "Body wait: A week, Half a year",
    "Finish oil: 28%, 44%",
    "Finish depth: 50 µm, 35 µm",
  ]
