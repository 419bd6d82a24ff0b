// The pictures that a person can begin from.
import ../picture { Dab }
import ./estuary
import ./lemons
import ./strips

pub table Subject | label: Str {
  estuary         | "Estuary"
  lemons          | "Lemons"
  strips          | "Test strips"
  blank           | "Blank"
}

// The dabs of each layer, from the bottom up.
pub fn Subject.paint(self) -> List<List<Dab>> {
  match self {
    :estuary => [estuary.underpainting(), estuary.body(), estuary.finish()]
    :lemons => [lemons.underpainting(), lemons.body(), lemons.finish()]
    :strips => [strips.underpainting(), strips.body(), strips.finish()]
    :blank => [[], [], []]
  }
}
