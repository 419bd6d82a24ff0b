// The ledger of oil, in whole picoliters. Other modules decide how fast oil moves, but they can
// only move it through these methods, so none is made or lost whatever they do.

// The oil in one cell of one layer. Only wet oil can flow.
pub data Pool { wet: Size = 0, hard: Size = 0 }

pub fn Pool.total(self) -> Int { @wet + @hard }

// The first `canvas_size` pools are in the canvas, and the rest are in the paint.
pub type Ledger {
  pub readonly pools: List<Pool>,
  pub readonly canvas_size: Size,
  pub readonly air: Size = 0,
  pub readonly poured: Size = 0,
} where canvas_size <= pools.size
  // All the oil that was ever poured is in the canvas, in the paint or in the air.
  claim @pools.sum(pool => pool.wet + pool.hard) + @air == @poured

pub fn Ledger.new(canvas_size: Size, paint_size: Size) -> Ledger {
  claim result.poured == 0 and result.pools.size == canvas_size + paint_size
  claim result.canvas_size == canvas_size and result.air == 0
  claim every pool in result.pools { pool == Pool {} }

  Ledger { pools: List.filled(canvas_size + paint_size, Pool {}), canvas_size }
}

// Adds fresh oil from the painter's brush. Nothing else changes `poured`.
pub fn Ledger.pour(edit self, at: Size, amount: Size) {
  require at < @pools.size
  claim @poured == old @poured + amount and @air == old @air
  claim @pools[at].wet == old @pools[at].wet + amount
  claim only_changed(old @pools, @pools, at, at)

  @pools[at].wet += amount
  @poured += amount
}

// Moves wet oil from one pool to another.
pub fn Ledger.seep(edit self, from: Size, to: Size, amount: Size) {
  require from < @pools.size and to < @pools.size and from != to and amount <= @pools[from].wet
  claim @poured == old @poured and @air == old @air
  claim @pools[from].wet == old @pools[from].wet - amount
  claim @pools[to].wet == old @pools[to].wet + amount
  claim only_changed(old @pools, @pools, from, to)

  @pools[from].wet -= amount
  @pools[to].wet += amount
}

pub fn Ledger.harden(edit self, at: Size, amount: Size) {
  require at < @pools.size and amount <= @pools[at].wet
  claim @poured == old @poured and @air == old @air
  claim @pools[at].hard == old @pools[at].hard + amount
  claim only_changed(old @pools, @pools, at, at)

  @pools[at].wet -= amount
  @pools[at].hard += amount
}

// Gives up hard oil to the air, which never gives it back.
pub fn Ledger.lose(edit self, at: Size, amount: Size) {
  require at < @pools.size and amount <= @pools[at].hard
  claim @poured == old @poured and @air == old @air + amount
  claim @pools[at].hard == old @pools[at].hard - amount
  claim only_changed(old @pools, @pools, at, at)

  @pools[at].hard -= amount
  @air += amount
}

spec fn only_changed(before: [Pool], after: [Pool], one: Int, other: Int) -> Bool {
  before.size == after.size
    and every at in 0..before.size { at == one or at == other or after[at] == before[at] }
}

// Where the oil is, in picoliters.
pub data Tally { paint: Int = 0, canvas: Int = 0, air: Int = 0, poured: Int = 0 }

// With nothing poured, every share is 0.
pub fn share(amount: Int, poured: Int) -> F64 { F64(amount) / F64(max(poured, 1)) }

// Counts the pools afresh.
pub fn Ledger.tally(self) -> Tally {
  claim result.paint + result.canvas + result.air == result.poured
  claim result.canvas == @pools[..@canvas_size].sum(pool => pool.wet + pool.hard)
  claim result.paint == @pools[@canvas_size..].sum(pool => pool.wet + pool.hard)
  claim result.air == @air and result.poured == @poured
  claim result.paint >= 0 and result.canvas >= 0

  Tally {
    paint: @pools[@canvas_size..].sum(pool => pool.wet + pool.hard),
    canvas: @pools[..@canvas_size].sum(pool => pool.wet + pool.hard),
    air: @air,
    poured: @poured,
  }
}
