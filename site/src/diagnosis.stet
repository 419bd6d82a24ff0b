// Why a crack opened, as a conservator would explain it.
import ./wear { Core, Wear }

pub table Cause    | title: Str         | is_shallow: Bool {
  lean_over_fat    | "Lean over fat"    | true
  covered_too_soon | "Covered too soon" | true
  starved          | "Starved of oil"   | false
  too_rich         | "Too much oil"     | false
  old_age          | "Old age"          | false
}

// What was noted when a crack opened. `painted` is the `cell` to blame, as it was on its first day.
pub data Diagnosis { day: F64, cause: Cause, cell: Size, painted: Core, shrink: F64 }

pub fn Diagnosis.of(day: F64, cell: Size, painted: Core, wear: Wear) -> Diagnosis {
  Diagnosis { day, cause: cause_of(painted, wear), cell, painted, shrink: wear.shrink }
}

fn cause_of(painted: Core, wear: Wear) -> Cause {
  if wear.early_shrink > wear.shrink * 0.35 {
    is_leaner = painted.richness < painted.richness_under - 0.03
    return if is_leaner { :lean_over_fat } else { :covered_too_soon }
  }

  if painted.richness < 0.215 { return :starved }
  if painted.richness > 0.5 { :too_rich } else { :old_age }
}

pub fn Diagnosis.explanation(self) -> Text {
  (oil, oil_under) = (percent(@painted.richness), percent(@painted.richness_under))
  match @cause {
    :lean_over_fat => "Paint with {oil} oil was laid on wet paint with {oil_under}. It hardened first, shrank, and slid apart on the soft layer."
    :covered_too_soon => "The paint below was still {percent(@painted.wet_under)} wet oil when it was covered. The top hardened first, and had nothing firm to hold on to."
    :starved => "With only {oil} oil to bind it, this paint was weak from the start, and a little shrinking split it."
    :too_rich => "This paint was {oil} oil, so it had a lot to lose to the air. It shrank as that wasted away, and stiffened until it split."
    :old_age => "This paint was sound. But it gave up a little oil each year, and grew smaller and more brittle until it split."
  }
}

pub fn percent(share: F64) -> Text { "{(share * 100.0).to_fixed(0)}%" }
