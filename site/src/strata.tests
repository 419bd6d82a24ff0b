import ./paints { Pigment }
import ./picture { Microns, Richness }

const small = Lattice { columns: 7, rows: 7 }
const middle = 26

fn lay_at(edit strata: Strata, tier: Tier, cell: Size, oil_microns: Size) {
  strata.lay(tier, cell, Coat { pigment: 30 * micron }, oil_microns * micron)
}

// One cell that has a coat for each of these amounts of oil, from the bottom up.
fn stack(oil_microns: [Size]) -> Strata {
  var strata = Strata.new(small)
  for layer, amount in oil_microns { lay_at(edit strata, Tier.all[layer], middle, amount) }
  strata
}

fn after(take strata: Strata, days: Size) -> Strata {
  for _ in 0..days { strata.age(Spell { days: 1.0 }) }
  strata
}

test "air hardens the top first" {
  strata = after(stack([20, 20, 20]), 10)
  [bottom, between, top] = [1, 2, 3].map(level => hardness(strata.pool(level, middle))) else never
  expect top > 0.5 and top > between * 2.0 and between > bottom
}

test "a lean coat draws oil from a rich one, whether that's above or below it" {
  expect after(stack([40, 5]), 5).pool(2, middle).total() > 6 * micron
  expect after(stack([5, 40]), 5).pool(1, middle).total() > 6 * micron
}

test "oil seeps sideways from rich paint into lean" {
  var strata = stack([60])
  lay_at(edit strata, :underpainting, middle + 1, 0)
  strata.age(Spell { days: 1.0 })
  expect strata.pool(1, middle + 1).total() > 0 and strata.pool(1, middle - 1).total() == 0
}

test "the canvas drinks oil, and wicks it beyond the paint" {
  strata = after(stack([40]), 10)
  expect strata.pool(0, middle).total() > strata.pool(0, middle + 1).total() > 0
}

test "a slow pigment keeps its oil wet" {
  var slow = Strata.new(small)
  slow.lay(:underpainting, middle, Coat { pigment: 30 * micron, drying: 0.1 }, 20 * micron)
  expect after(slow, 30).pool(1, middle).wet > 2 * after(stack([20]), 30).pool(1, middle).wet
}

test "all the oil is accounted for, however it's laid and however long it waits" (
  oil: [u8; 3],
  waits: List<u16>,
) {
  var strata = stack(oil.map(amount => Size(amount)))
  for days in waits { strata.age(Spell { days: F64(days) }) }
  tally = strata.oil.tally()
  expect tally.paint + tally.canvas + tally.air == oil.sum(amount => Int(amount) * micron)
  expect tally.air == strata.lost.sum()
}

// ## Air, on coats that differ

data Sample { oil: Richness, thickness: Microns, pigment: Pigment }

// One cell with these coats from the bottom up, all of them wet. A level that's none is skipped.
fn wet_stack(coats: [Sample?]) -> Strata {
  var strata = Strata.new(small)
  for layer, found in coats {
    coat = found else continue
    oil = coat.thickness * coat.oil * 10
    strata.lay(
      Tier.all[layer],
      middle,
      Coat { pigment: coat.thickness * micron - oil, drying: coat.pigment.drying },
      oil,
    )
  }

  strata
}

fn hardness_at(strata: Strata, level: Level) -> F64 { hardness(strata.pool(level, middle)) }

// Waits a day at a time until this share of the top coat is hard, and expects it to lead all along.
fn expect_top_leads(coats: [Sample?], until: F64, is_seeping: Bool) {
  var strata = wet_stack(coats)
  top = (coats.find_last_where(coat => coat is not none) else return) + 1
  while hardness_at(strata, top) < until {
    if is_seeping { strata.age(Spell { days: 1.0 }) } else { strata.breathe(Spell { days: 1.0 }) }
    for level in 1..top { expect hardness_at(strata, top) > hardness_at(strata, level) }
  }
}

test "in wet coats of one pigment the top hardens first, however deep and rich each is" (
  coats: [Sample?; 3],
  pigment: Pigment,
) {
  alike = [0, 1, 2].map(k => coats[k].map(coat => Sample { ..coat, pigment }))
  expect_top_leads(alike, 0.9, false)

  // Later on, a thin top that has drawn up wet oil can fall a little behind.
  expect_top_leads(alike, 0.5, true)
}

// It's one long breath, since a day's hardening in buried bitumen is only a few picoliters.
fn hardness_after_a_month(coats: [Sample?], level: Level) -> F64 {
  var strata = wet_stack(coats)
  strata.breathe(Spell { days: 30.0 })
  hardness_at(strata, level)
}

test "each coat on top keeps more air from the one below, whatever their pigments" (
  under: Sample,
  between: Sample,
  over: Sample,
) {
  covered = hardness_after_a_month([under, none, over], 1)
  expect hardness_after_a_month([under], 1)
    > covered
    > hardness_after_a_month([under, between, over], 1)
  expect covered == hardness_after_a_month([under, over], 1)
}

test "what's under a coat keeps no air from it" (under: [Sample?; 2], over: Sample) {
  expect hardness_after_a_month([under[0], under[1], over], 3) == hardness_after_a_month([over], 1)
}

test "a quick pigment can harden under a slow one" {
  thin = Sample { oil: 40, thickness: 20, pigment: :lead_white }
  coats = [some(thin), some(Sample { ..thin, pigment: :bitumen })]
  expect hardness_after_a_month(coats, 1) > 2.0 * hardness_after_a_month(coats, 2)
}
