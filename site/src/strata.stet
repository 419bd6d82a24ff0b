// The canvas and the layers of paint on it, with oil seeping through them and hardening in the air.
// The rates here are estimates in floats, and each is rounded to whole picoliters for the ledger.
import ./lattice { Axis, Lattice }
import ./oil { Ledger, Pool }

// Level 0 is the canvas, and the layers of paint are above it.
pub const top_level = 3
pub type Level = Int where 0 <= it <= top_level

// A cell is taken as a square millimeter, so this many picoliters make a micron's thickness.
pub const micron = 1000

// The dry part of one cell of one level, which never moves. `pigment` is in picoliters, and is 0
// where nothing was painted. `drying` is how many times faster than usual its oil hardens.
pub data Coat { pigment: Size = 0, drying: F64 = 1.0 }

// The canvas draws oil as strongly as this coat would.
const ground = Coat { pigment: 9 * micron }

// How many days oil takes to go halfway to an even spread.
const days_to_sink = 12.0
const days_to_wick = 4.0
const days_to_spread = 80.0

// A thin film in the open air is half hard in this many days.
const days_to_harden = 2.5

// Hardening gives off one part in this many of the oil. The rest wastes away, ever more slowly.
const fumes_ratio = 10
const days_to_waste = 200.0 * 365.0

// `lost` is how much oil each cell has given to the air, from all of its levels.
pub type Strata {
  pub readonly lattice: Lattice,
  pub readonly oil: Ledger,
  pub readonly lost: List<Size>,
  coats: List<Coat>,
  days_old: F64 = 0.0,
}

pub fn Strata.new(lattice: Lattice) -> Strata {
  size = lattice.size()
  coats = List.filled_by((top_level + 1) * size, at => if at < size and lattice.is_inside(at) {
    ground
  } else {
    Coat {}
  })

  Strata { lattice, oil: Ledger.new(size, top_level * size), lost: List.filled(size, 0), coats }
}

fn Strata.index(self, level: Level, cell: Size) -> Size { level * @lost.size + cell }

pub fn Strata.coat(self, level: Level, cell: Size) -> Coat { @coats[@index(level, cell)] }

pub fn Strata.pool(self, level: Level, cell: Size) -> Pool { @oil.pools[@index(level, cell)] }

// In microns.
pub fn Strata.thickness(self, level: Level, cell: Size) -> F64 {
  F64(@coat(level, cell).pigment + @pool(level, cell).total()) / F64(micron)
}

pub fn Strata.lay(edit self, level: Level, cell: Size, coat: Coat, oil: Size) {
  require level > 0 and @lattice.is_inside(cell)

  at = @index(level, cell)
  @coats[at] = coat
  @oil.pour(at, oil)
}

pub fn Strata.wait(edit self, days: F64) {
  for level in 0..=top_level { @spread(level, days) }
  for cell in 0..@lost.size {
    @sink(cell, days)
    @breathe(cell, days)
  }

  @days_old += days
}

// ## Seeping

// Oil creeps sideways through one level.
fn Strata.spread(edit self, level: Level, days: F64) {
  share = progress(days, if level == 0 { days_to_wick } else { days_to_spread })
  for at in @index(level, 0)..@index(level, @lost.size) {
    if @oil.pools[at].wet == 0 { continue }
    for axis in Axis.all {
      @seep(at, at + @lattice.stride(axis), share)
      @seep(at, at - @lattice.stride(axis), share)
    }
  }
}

// Oil passes up and down between the coats that touch in one cell.
fn Strata.sink(edit self, cell: Size, days: F64) {
  share = progress(days, days_to_sink)
  var below = @index(0, cell)
  for level in 1..=top_level {
    above = @index(level, cell)
    if @coats[above].pigment == 0 { continue }
    @seep(above, below, share)
    @seep(below, above, share)
    below = above
  }
}

// Wet oil only goes to a coat that's leaner than its own, and a hard coat takes little of it.
fn Strata.seep(edit self, from: Size, to: Size, share: F64) {
  (giver, taker) = (@oil.pools[from], @oil.pools[to])
  if giver.wet == 0 or @coats[to].pigment == 0 { return }
  (given_pigment, taken_pigment) = (F64(@coats[from].pigment), F64(@coats[to].pigment))
  excess = F64(giver.total()) * taken_pigment - F64(taker.total()) * given_pigment
  if excess <= 0.0 { return }

  amount = excess / (given_pigment + taken_pigment) * share * (1.0 - 0.9 * hardness(taker))
  @oil.seep(from, to, whole(amount, giver.wet))
}

// ## Air

// Air has to get through all the paint above a coat, and through that coat's own skin.
fn Strata.breathe(edit self, cell: Size, days: F64) {
  wasting = progress(days, days_to_waste + 10.0 * @days_old)
  var depth = 0.0
  for level in reverse 0..=top_level {
    at = @index(level, cell)
    if @coats[at].pigment == 0 { continue }
    pool = @oil.pools[at]
    air = 1.0 / (1.0 + depth / 5.0)
    skin = 1.0 + F64(pool.hard) / F64(4 * micron)
    hardening = progress(days * air * @coats[at].drying, days_to_harden * skin)
    hardened = whole(F64(pool.wet) * hardening, pool.wet)
    wasted = whole(F64(pool.hard) * wasting, pool.hard)
    @oil.harden(at, hardened)
    @oil.lose(at, wasted + hardened / fumes_ratio)
    @lost[cell] += wasted + hardened / fumes_ratio
    depth += @thickness(level, cell)
  }
}

// The share of a pool that has hardened, from 0.0 to 1.0.
pub fn hardness(pool: Pool) -> F64 { F64(pool.hard) / F64(max(pool.total(), 1)) }

// How far a change gets in some days. It never overshoots, however long the step is.
fn progress(days: F64, days_to_halfway: F64) -> F64 { days / (days + days_to_halfway) }

fn whole(picoliters: F64, available: Size) -> Size {
  (picoliters + 0.5).to_int_clamped(0, available)
}
