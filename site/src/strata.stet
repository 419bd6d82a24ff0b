// The canvas and the layers of paint on it, with oil seeping through them and hardening in the air.
// The rates here are estimates in floats, and each is rounded to whole picoliters for the ledger.
import shading { Rgb, srgb }
import ./lattice { Axis, Lattice }
import ./oil { Ledger, Pool }

// A height in a cell. Level 0 is the canvas, and the layers of paint are above it.
pub const top_level = 3
pub type Level = Int where 0 <= it <= top_level

// A layer of paint. A list that has an item for each, such as a painter's habits, is in this order
// and is indexed by `Int(tier)`. One that begins with the canvas is indexed by `tier.level`.
pub table Tier  | label: Str      | level: Level {
  underpainting | "Underpainting" | 1
  body          | "Body"          | 2
  finish        | "Finish"        | 3
}

// The layers lie on the canvas in that order, with none left out.
claim every tier: Tier { tier.level == Int(tier) + 1 }

// The layer at any level but the canvas's.
pub fn Tier.at(level: Level) -> Tier {
  require level > 0
  claim result.level == level

  Tier.all[level - 1]
}

// A cell is taken as a square millimeter, so this many picoliters make a micron's thickness.
pub const micron = 1000

// The dry part of one cell of one level, which never moves. `pigment` is in picoliters, and is 0
// where nothing was painted. `drying` is how many times faster than usual its oil hardens.
pub data Coat { pigment: Size = 0, drying: F32 = 1.0, color: Rgb = ground_color }

pub const ground_color = srgb(0xe6dcc6)

// The canvas draws oil as strongly as this coat would.
const ground = Coat { pigment: 9 * micron }

// How many days oil takes to go halfway to an even spread.
const days_to_sink = 12.0
const days_to_wick = 4.0
const days_to_spread = 80.0

// Less wet oil than this, in picoliters, is too little to flow.
const trace_of_oil = 200

// A thin film in the open air is half hard in this many days.
const days_to_harden = 2.5

// Hardening gives off one part in this many of the oil. The rest wastes away, ever more slowly.
const fumes_ratio = 10
const days_to_waste = 200.0 * 365.0

// `lost` is how much oil each cell has given to the air, from all of its levels, and `days_old` is
// how long the air has been at it. Ageing never changes the `coats`, so copies share them.
pub type Strata {
  pub readonly lattice: Lattice,
  pub readonly oil: Ledger,
  pub readonly lost: List<Size>,
  coats: Frozen<List<Coat>>,
  pub readonly days_old: List<F64>,
}
  // Each level of each cell has a coat and a pool, and the ledger's canvas is level 0.
  claim @lost.size == @lattice.size() and @oil.canvas_size == @lattice.size()
  claim @coats.size == (top_level + 1) * @lost.size and @oil.pools.size == @coats.size
  // The cells shrink for just the oil that's in the air.
  claim @lost.sum() == @oil.air
  // No oil gets into a layer where it wasn't painted.
  claim every at, coat in @coats {
    if coat.pigment == 0 { @oil.pools[at] == Pool {} }
  }

pub fn Strata.new(lattice: Lattice) -> Strata {
  claim result.lattice == lattice and result.oil.poured == 0

  size = lattice.size()
  coats = List.filled_by((top_level + 1) * size, at => if at < size and lattice.is_inside(at) {
    ground
  } else {
    Coat {}
  })

  Strata {
    lattice,
    oil: Ledger.new(size, top_level * size),
    lost: List.filled(size, 0),
    coats: Frozen.of(coats),
    days_old: List.filled(size, 0.0),
  }
}

fn Strata.index(self, level: Level, cell: Size) -> Size { level * @lost.size + cell }

pub fn Strata.coat(self, level: Level, cell: Size) -> Coat { @coats[@index(level, cell)] }

pub fn Strata.pool(self, level: Level, cell: Size) -> Pool { @oil.pools[@index(level, cell)] }

pub spec fn Strata.has_coats_of(self, other: Strata) -> Bool { identical(@coats, other.coats) }

// In picoliters.
pub fn Strata.volume(self, level: Level, cell: Size) -> Int {
  @coat(level, cell).pigment + @pool(level, cell).total()
}

// In microns.
pub fn Strata.thickness(self, level: Level, cell: Size) -> F64 {
  F64(@volume(level, cell)) / F64(micron)
}

// One level of one cell. `thickness` is in microns, and is 0.0 if nothing was painted there.
// `richness` is the share of it that's oil, and `hardness` is the share of that oil that's hard.
pub data Stratum { thickness: F32, color: Rgb, richness: F32, hardness: F32 }

pub fn Strata.stratum(self, level: Level, cell: Size) -> Stratum {
  claim (result.thickness > 0) == (@coat(level, cell).pigment > 0)

  (pool, thickness) = (@pool(level, cell), @thickness(level, cell))
  Stratum {
    thickness: F32(thickness),
    color: @coat(level, cell).color,
    richness: F32(F64(pool.total()) / F64(micron) / max(thickness, 0.001)),
    hardness: F32(hardness(pool)),
  }
}

// Of the layers under `top`, the one that holds the most wet oil, or the upper one in a tie.
pub fn Strata.wettest_under(self, top: Level, cell: Size) -> Level? {
  claim (result is none) == every level in 1..top { @coat(level, cell).pigment == 0 }
  claim if result is some(wettest) { 0 < wettest < top and @coat(wettest, cell).pigment > 0 }
  claim every level in 1..top {
    if result is some(wettest) and @coat(level, cell).pigment > 0 {
      (@pool(level, cell).wet, level) <= (@pool(wettest, cell).wet, wettest)
    }
  }

  var found: Level? = none
  for level in 1..top {
    if @coat(level, cell).pigment == 0 { continue }
    if found is some(lower) and @pool(lower, cell).wet > @pool(level, cell).wet { continue }
    found = level
  }

  found
}

// The color of the second coat down, or of the canvas if there's no such coat.
pub fn Strata.color_under_top(self, cell: Size) -> Rgb {
  coats = [3, 2, 1].map(level => @coat(level, cell)).filter(coat => coat.pigment > 0)
  coats.get(1)?.color else ground_color
}

pub fn Strata.lay(edit self, tier: Tier, cell: Size, coat: Coat, oil: Size) {
  require @lattice.is_inside(cell)
  proved require coat.pigment > 0
  claim @oil.poured == old @oil.poured + oil

  at = @index(tier.level, cell)
  @coats.edit_value((edit coats) => { coats[at] = coat })
  @oil.pour(at, oil)
}

// ## Time

// Some days, which pass in every cell unless `only_in` marks some. The rest stay just as they are.
pub data Spell { days: F64, only_in: [Bool]? = none }

inline fn Spell.passes_in(self, cell: Size) -> Bool {
  marks = @only_in else return true
  marks[cell]
}

pub fn Strata.age(edit self, spell: Spell) {
  @seep(spell)
  @breathe(spell)
}

// ## Seeping

pub fn Strata.seep(edit self, spell: Spell) {
  claim @oil.poured == old @oil.poured and @oil.air == old @oil.air

  for level in 0..=top_level { @spread(level, spell) }
  for cell in 0..@lost.size {
    if spell.passes_in(cell) { @sink(cell, progress(spell.days, days_to_sink)) }
  }
}

// Oil creeps sideways through one level.
fn Strata.spread(edit self, level: Level, spell: Spell) {
  share = progress(spell.days, if level == 0 { days_to_wick } else { days_to_spread })
  strides = Axis.all.map(axis => @lattice.stride(axis))
  for cell in 0..@lost.size {
    at = @index(level, cell)
    if @coats[at].pigment == 0 or not spell.passes_in(cell) { continue }
    for stride in strides {
      if spell.passes_in(cell + stride) { @even_out(at, at + stride, share) }
    }
  }
}

// Oil passes up and down between the coats that touch in one cell.
inline fn Strata.sink(edit self, cell: Size, share: F64) {
  var below = @index(0, cell)
  for level in 1..=top_level {
    above = @index(level, cell)
    if @coats[above].pigment == 0 { continue }
    @even_out(above, below, share)
    below = above
  }
}

// Wet oil goes from the richer of two coats to the leaner, though a hard coat takes little of it.
inline fn Strata.even_out(edit self, one: Size, other: Size, share: F64) {
  proved require one < @coats.size and @coats[one].pigment > 0

  if @oil.pools[one].wet + @oil.pools[other].wet < trace_of_oil { return }
  (pigment, other_pigment) = (@coats[one].pigment, @coats[other].pigment)
  if other_pigment == 0 { return }

  excess = @oil.pools[one].total() * other_pigment - @oil.pools[other].total() * pigment
  (from, to) = if excess > 0 { (one, other) } else { (other, one) }
  openness = 1.0 - 0.9 * hardness(@oil.pools[to])
  amount = F64(excess.abs()) / F64(pigment + other_pigment) * share * openness
  @oil.seep(from, to, whole(amount, @oil.pools[from].wet))
}

// ## Air

pub fn Strata.breathe(edit self, spell: Spell) {
  claim @oil.poured == old @oil.poured and @oil.air >= old @oil.air

  for cell in 0..@lost.size {
    if not spell.passes_in(cell) { continue }
    wasting = progress(spell.days, days_to_waste + 10.0 * @days_old[cell])
    var depth = 0.0
    for level in reverse 0..=top_level {
      if @coat(level, cell).pigment == 0 { continue }
      @expose(level, cell, spell.days, depth, wasting)
      depth += @thickness(level, cell)
    }

    @days_old[cell] += spell.days
  }
}

// Air has to get through `depth` microns of paint to reach a coat, and then through that coat's
// own skin.
inline fn Strata.expose(edit self, level: Level, cell: Size, days: F64, depth: F64, wasting: F64) {
  at = @index(level, cell)
  pool = @oil.pools[at]
  shelter = (1.0 + depth * 0.2) * (1.0 + F64(pool.hard) * (0.25 / F64(micron)))
  hardening = progress(days * F64(@coats[at].drying), days_to_harden * shelter)
  hardened = whole(F64(pool.wet) * hardening, pool.wet)
  lost = whole(F64(pool.hard) * wasting, pool.hard) + hardened / fumes_ratio
  @oil.harden(at, hardened)
  @oil.lose(at, lost)
  @lost[cell] += lost
}

// The share of a pool that has hardened, from 0.0 to 1.0.
pub inline fn hardness(pool: Pool) -> F64 { F64(pool.hard) / F64(max(pool.total(), 1)) }

// How far a change gets in some days. It never overshoots, however long the step is.
fn progress(days: F64, days_to_halfway: F64) -> F64 { days / (days + days_to_halfway) }

inline fn whole(picoliters: F64, available: Size) -> Size {
  (picoliters + 0.5).to_int_clamped(0, available)
}
