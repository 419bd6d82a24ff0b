// Why a crack opened, as a conservator would explain it.
import ./calendar
import ./percent
import ./strata { Level, Strata, Stratum, Tier, top_level }
import ./wear { Core, Wear }

// A crack is from sliding if the top layer slid on wet paint, and then only that layer is split.
pub table Cause    | title: Str                | is_from_sliding: Bool {
  lean_over_fat    | "Lean over fat"           | true
  covered_too_soon | "Covered too soon"        | true
  softened         | "Softened by wet oil"     | true
  starved          | "Starved of oil"          | false
  too_rich         | "Too much oil"            | false
  old_age          | "Old age"                 | false
  pulled           | "Pulled by its neighbors" | false
}

// Paint that's younger than this hasn't had time to waste away.
const days_to_age = 10.0 * calendar.days_a_year

// One real layer of one cell. The layer list and the explanations both print it this way.
pub data Reading { tier: Tier, stratum: Stratum }

fn Reading.of(when_new: Strata, level: Level, cell: Size) -> Reading {
  Reading { tier: Tier.at(level), stratum: when_new.stratum(level, cell) }
}

fn Reading.name(self) -> Text { @tier.label.lower_ascii() }

pub fn Reading.oil(self) -> Text { percent.write(@stratum.richness) }

fn Reading.is_hard(self) -> Bool { @stratum.hardness > 0.995 }

pub fn Reading.wetness(self) -> Text {
  if @is_hard() { "hard" } else { "{percent.write(1.0 - F64(@stratum.hardness))} wet" }
}

// What was noted when a crack opened. `top` and `soft` are the top layer and the soft layer of the
// `cell` to blame, as they were at 0 days. There's no soft layer if the top one is alone, and then
// the paint can't have slid.
pub data Diagnosis { day: F64, cause: Cause, cell: Size, top: Reading, soft: Reading?, shrink: F64 }
  where soft is not none or not cause.is_from_sliding

// Whether `top` is the highest layer that was painted in its cell, `soft` is the wettest under
// that, and each has the figures that these strata give it.
pub spec fn Diagnosis.is_true_of(self, when_new: Strata) -> Bool {
  opaque

  @cell < when_new.lattice.size()
    and when_new.coat(@top.tier.level, @cell).pigment > 0
    and (every level in 0..=top_level {
      level <= @top.tier.level or when_new.coat(level, @cell).pigment == 0
    })
    and identical(@top.stratum, when_new.stratum(@top.tier.level, @cell))
    and match @soft {
      some(soft) => when_new.wettest_under(@top.tier.level, @cell) == soft.tier.level
        and identical(soft.stratum, when_new.stratum(soft.tier.level, @cell))
      none => when_new.wettest_under(@top.tier.level, @cell) is none
    }
}

// Whether its cause suits how wet its soft layer is in these strata. The painter's haste or order
// of layers is never blamed for one that was under 10% wet, and only such a one is called softened.
pub spec fn Diagnosis.suits_wetness_in(self, when_new: Strata) -> Bool {
  opaque

  soft = @soft else return true
  pool = when_new.pool(soft.tier.level, @cell)
  is_under_ten_percent = 100 * pool.wet < 10 * (pool.wet + pool.hard)
  match @cause {
    :lean_over_fat | :covered_too_soon => not is_under_ten_percent
    :softened => is_under_ten_percent
    else => true
  }
}

// `when_new` has the strata as they were at 0 days.
pub fn Diagnosis.of(day: F64, when_new: Strata, cell: Size, wear: Wear) -> Diagnosis {
  claim result.cell == cell and identical(result.day, day) and identical(result.shrink, wear.shrink)
  claim if cell < when_new.lattice.size() { result.is_true_of(when_new) }
  claim if cell < when_new.lattice.size() { result.suits_wetness_in(when_new) }
  claim if day < 3650.0 { result.cause is not :old_age | :too_rich }

  core = Core.of(when_new, cell)
  soft = when_new.wettest_under(core.top, cell)
  cause = if soft is some(level) and wear.early_shrink > wear.shrink * 0.35 {
    cause_of_sliding(when_new, cell, core.top, level)
  } else {
    cause_in_firm_paint(day, core)
  }

  // This shows that the type's `where` never stops a step.
  prove soft is not none or not cause.is_from_sliding
  Diagnosis {
    day,
    cause,
    cell,
    top: Reading.of(when_new, core.top, cell),
    soft: soft.map(level => Reading.of(when_new, level, cell)),
    shrink: wear.shrink,
  }
}

// A layer that was under 10% wet had dried, so it's only soft from oil that reached it later.
fn cause_of_sliding(when_new: Strata, cell: Size, top: Level, soft: Level) -> Cause {
  pool = when_new.pool(soft, cell)
  if 10 * pool.wet < pool.total() { return :softened }
  if is_leaner(when_new, cell, top, soft) { :lean_over_fat } else { :covered_too_soon }
}

// Whether the top layer's oil is more than 3 points below the soft one's. A brush rounds its oil
// down, so the top is allowed one more picoliter, or else 35% on 38% would go either way.
fn is_leaner(when_new: Strata, cell: Size, top: Level, soft: Level) -> Bool {
  (top_oil, top_volume) = (when_new.pool(top, cell).total() + 1, when_new.volume(top, cell))
  (soft_oil, soft_volume) = (when_new.pool(soft, cell).total(), when_new.volume(soft, cell))
  100 * (soft_oil * top_volume - top_oil * soft_volume) > 3 * top_volume * soft_volume
}

fn cause_in_firm_paint(day: F64, core: Core) -> Cause {
  if core.richness < 0.215 { return :starved }
  if day < days_to_age { return :pulled }
  if core.richness > 0.5 { :too_rich } else { :old_age }
}

pub fn Diagnosis.explanation(self) -> Text {
  claim never panics

  match @cause {
    :lean_over_fat => {
      soft = @soft_layer()
      "When the picture was new, the {@top.name()} had {@top.oil()} oil, and the {soft.name()} under it had {soft.oil()}. The top shrank as it hardened, and slid apart on the soft layer."
    }
    :covered_too_soon => {
      soft = @soft_layer()
      "When the picture was new, the {soft.name()} was {soft.wetness()}. The paint on top shrank as it hardened, and had nothing firm to hold on to."
    }
    :softened => {
      soft = @soft_layer()
      "When the picture was new, the {soft.name()} was {soft.wetness()}, but wet oil soaked in afterward, so the paint on top had nothing firm to hold on to as it hardened and shrank."
    }
    :starved => "With only {@top.oil()} oil to bind it, this paint was weak from the start, and a little shrinking split it."
    :too_rich => "This paint was {@top.oil()} oil, so it had a lot to lose to the air. It shrank as that wasted away, and stiffened until it split."
    :old_age => "This paint was sound. But it gave up a little oil each year, and grew smaller and more brittle until it split."
    :pulled => "This paint hadn't had time to age. Shrinking paint nearby tore it."
  }
}

fn Diagnosis.soft_layer(self) -> Reading { @soft else panic("paint only slides on a soft layer") }
