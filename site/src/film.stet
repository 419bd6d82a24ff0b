// The film of paint, as a sheet of cells that shrink, pull on their neighbors and split. Lengths
// are in millionths of a cell, so a strain of 10,000 is one percent.
import ./lattice { Axis, Lattice }

pub const whole_cell = 1_000_000
pub type Millionths = Int where 0 <= it <= whole_cell

// `shrink` is how much smaller the cell would be if nothing held it. `grip` is how firmly what's
// underneath holds it in place, where 1000 is as firmly as one neighbor does.
pub data Paint { shrink: Millionths = 0, grip: u16 = 0, strength: Millionths = 0 }

data Offset { x: Int = 0, y: Int = 0 }

// No paint creeps farther than this, however loose it is.
const farthest = 4 * whole_cell
type Distance = Int where -farthest <= it <= farthest

// How far a cell has slid one way from where it was painted, and how far it did in the last step.
data Slide { shift: Distance = 0, speed: Distance = 0 }
data Motion { x: Slide = Slide {}, y: Slide = Slide {} }

// What's between two neighbors. It's absent if either of them is bare canvas.
pub type Joint = absent | whole | open

// The joint between `cell` and its next neighbor along `axis`.
pub data Seam { cell: Size, axis: Axis }

// A joint that has opened, with the figures from that moment.
pub type Crack { pub readonly seam: Seam, pub readonly strain: Int, pub readonly strength: Int }
  claim @strain > @strength

pub type Film {
  pub readonly lattice: Lattice,
  pub readonly paint: List<Paint>,
  motions: List<Motion>,
  joints: List<Joint>,
  pub readonly cracks: List<Crack> = [],
} where motions.size == paint.size and joints.size == 3 * paint.size
  // There are as many open joints as there are Cracks, and each Crack's joint is still open.
  claim @joints.count(joint => joint == :open) == @cracks.size
  claim every crack in @cracks {
    @joints.get(3 * crack.seam.cell + Int(crack.seam.axis)) == :open
  }
  // Each Crack is between two of the film's cells, and none is listed twice.
  claim every crack in @cracks {
    crack.seam.cell + @lattice.stride(crack.seam.axis) < @paint.size
  }
  claim every later in 0..@cracks.size {
    every earlier in 0..later { @cracks[earlier].seam != @cracks[later].seam }
  }
  // No joint is open without a Crack to say so.
  claim every at, joint in @joints {
    if joint == :open {
      any crack in @cracks { 3 * crack.seam.cell + Int(crack.seam.axis) == at }
    }
  }

// A film with no strain in it, over the cells that are painted.
pub fn Film.new(lattice: Lattice, is_painted: [Bool]) -> Film {
  claim result.cracks.is_empty() and result.lattice == lattice
  claim result.paint.size == is_painted.size

  // Two neighbors are joined just if both are painted.
  claim every cell: Size, axis: Axis {
    spec neighbor = cell + lattice.stride(axis)
    spec is_joined = neighbor < is_painted.size and is_painted[cell] and is_painted[neighbor]
    result.joint(cell, axis) == if is_joined { Joint.whole } else { Joint.absent }
  }

  size = is_painted.size
  joints = List.filled_by(3 * size, at => {
    neighbor = at / 3 + lattice.stride(Axis.all[at % 3])
    is_joined = neighbor < size and is_painted[at / 3] and is_painted[neighbor]
    if is_joined { Joint.whole } else { Joint.absent }
  })

  Film {
    lattice,
    paint: List.filled(size, Paint {}),
    motions: List.filled(size, Motion {}),
    joints,
  }
}

// Tells the film what a cell's paint has become.
pub fn Film.set_paint(edit self, cell: Size, paint: Paint) {
  require cell < @paint.size
  claim @paint[cell] == paint and @joints == old @joints and @motions == old @motions

  @paint[cell] = paint
}

// ## Strain

pub inline fn Film.joint(self, cell: Int, axis: Axis) -> Joint {
  if cell < 0 or cell >= @paint.size - @lattice.stride(axis) { return :absent }
  @joints[3 * cell + Int(axis)]
}

// How far the edges of two neighbors would be from each other if nothing joined them.
inline fn Film.parting(self, cell: Int, axis: Axis) -> Offset {
  neighbor = cell + @lattice.stride(axis)
  (here, there) = (@motions[cell], @motions[neighbor])
  shrink = @paint[cell].shrink + @paint[neighbor].shrink
  Offset {
    x: there.x.shift - here.x.shift + shrink * axis.across / 2000,
    y: there.y.shift - here.y.shift + shrink * axis.down / 2000,
  }
}

// How hard a cell's next neighbor pulls on it. This is the only way that one cell feels another.
inline fn Film.pull(self, cell: Int, axis: Axis) -> Offset {
  if @joint(cell, axis) == :whole { @parting(cell, axis) } else { Offset {} }
}

pub inline fn Film.strain_squared(self, cell: Int, axis: Axis) -> Int {
  pull = @pull(cell, axis)
  pull.x * pull.x + pull.y * pull.y
}

// The strain on one side of a cell.
pub fn Film.strain(self, cell: Int, axis: Axis) -> Int {
  claim if @joint(cell, axis) != :whole { result == 0 }
  claim if @joint(cell, axis) == :whole { result == @strain_if_whole(cell, axis) }

  @strain_squared(cell, axis).isqrt()
}

// Two cells part when the weaker of them gives way.
pub inline fn Film.strength(self, cell: Int, axis: Axis) -> Int {
  min(@paint[cell].strength, @paint[cell + @lattice.stride(axis)].strength)
}

// How wide a crack stands. It's 0 if there's no crack there.
pub fn Film.gap(self, cell: Int, axis: Axis) -> Int {
  if @joint(cell, axis) != :open { return 0 }
  parting = @parting(cell, axis)
  max((parting.x * axis.across + parting.y * axis.down) / 1000, 0)
}

// ## Sliding

// Lets every cell slide a little the way that it's pulled, which passes strain on by one cell.
pub fn Film.settle(edit self) {
  claim @joints == old @joints and @paint == old @paint
  claim every cell in 0..@paint.size { @motions[cell] == (old self).next_motion(cell) }

  @motions = List.filled_by(@paint.size, cell => @next_motion(cell))
}

inline fn Film.next_motion(self, cell: Int) -> Motion {
  pull =
    @net_pull(cell, :east).plus(@net_pull(cell, :south_east)).plus(@net_pull(cell, :south_west))
  (motion, grip) = (@motions[cell], @paint[cell].grip)
  Motion { x: motion.x.next(pull.x, grip), y: motion.y.next(pull.y, grip) }
}

// The pull of the neighbor ahead, less that of the neighbor behind.
inline fn Film.net_pull(self, cell: Int, axis: Axis) -> Offset {
  (ahead, behind) = (@pull(cell, axis), @pull(cell - @lattice.stride(axis), axis))
  Offset { x: ahead.x - behind.x, y: ahead.y - behind.y }
}

// Keeping some of the last step's speed brings the film to rest in far fewer steps.
inline fn Slide.next(self, pull: Int, grip: Int) -> Slide {
  speed = @speed * 5 / 8 + (pull * 1000 - @shift * grip) / (6000 + grip)
  Slide {
    shift: (@shift + speed).clamp(-farthest, farthest),
    speed: speed.clamp(-farthest, farthest),
  }
}

fn Offset.plus(self, other: Offset) -> Offset { Offset { x: @x + other.x, y: @y + other.y } }

// ## Cracking

// Opens a joint if its strain exceeds its strength. Nothing else opens one.
pub fn Film.try_to_crack(edit self, seam: Seam) -> Bool {
  spec was_whole = (old self).joint(seam.cell, seam.axis) == :whole
  spec old_strain = (old self).strain(seam.cell, seam.axis)

  claim result == (was_whole and old_strain > (old self).strength(seam.cell, seam.axis))
  claim if not result { identical(self, old self) }
  claim if result { @joint(seam.cell, seam.axis) == :open }
  claim if result { @cracks[@cracks.size - 1].strain == old_strain }
  claim @paint == old @paint and @motions == old @motions
  claim keeps_cracks(old self, self) and cracks_only_if_overstrained(old self, self)
  claim every cell: Size, axis: Axis {
    Seam { cell, axis } == seam or @joint(cell, axis) == (old self).joint(cell, axis)
  }

  // Two cells that can both bear the strain between them never part.
  claim if result {
    old_strain > @paint[seam.cell].strength
      or old_strain > @paint[seam.cell + @lattice.stride(seam.axis)].strength
  }

  if @joint(seam.cell, seam.axis) != :whole { return false }
  (strain, strength) = (@strain(seam.cell, seam.axis), @strength(seam.cell, seam.axis))
  if strain <= strength { return false }
  @joints[3 * seam.cell + Int(seam.axis)] = :open
  @cracks.push(Crack { seam, strain, strength })
  true
}

// ## The rules of cracking, as the claims about a step of ageing state them

// The strain that a side has, or would have now if it hadn't cracked.
pub spec fn Film.strain_if_whole(self, cell: Int, axis: Axis) -> Int {
  parting = @parting(cell, axis)
  (parting.x * parting.x + parting.y * parting.y).isqrt()
}

pub spec fn Film.weaker_strength(self, cell: Int, axis: Axis) -> Int {
  min(@paint[cell].strength, @paint[cell + @lattice.stride(axis)].strength)
}

pub spec fn Film.is_overstrained(self, cell: Int, axis: Axis) -> Bool {
  @joint(cell, axis) == :whole and @strain_if_whole(cell, axis) > @weaker_strength(cell, axis)
}

// Whether it has the same paint as another film, and has slid in the same way.
pub spec fn Film.stands_as(self, other: Film) -> Bool {
  @paint == other.paint and @motions == other.motions
}

pub spec fn Film.bears_its_strain(self) -> Bool {
  every cell in 0..@paint.size {
    every axis: Axis { not @is_overstrained(cell, axis) }
  }
}

// Whether a film has kept all its cracks, in order, and nothing that was apart has been joined.
pub spec fn keeps_cracks(before: Film, after: Film) -> Bool {
  after.lattice == before.lattice
    and after.paint.size == before.paint.size
    and after.cracks.size >= before.cracks.size
    and (every number in 0..before.cracks.size { after.cracks[number] == before.cracks[number] })
    and every cell: Size, axis: Axis {
      if before.joint(cell, axis) != :whole { after.joint(cell, axis) == before.joint(cell, axis) }
    }
}

// Whether each side that was whole still is, or else has cracked under more strain than one of its
// two cells can bear, and whether each new Crack gives the true figures for such a side.
pub spec fn cracks_only_if_overstrained(before: Film, after: Film) -> Bool {
  (every cell: Size, axis: Axis {
    if before.joint(cell, axis) == :whole and after.joint(cell, axis) != :whole {
      after.joint(cell, axis) == :open
        and after.strain_if_whole(cell, axis) > after.weaker_strength(cell, axis)
    }
  })
    and every number in before.cracks.size..after.cracks.size {
      crack = after.cracks[number]
      before.joint(crack.seam.cell, crack.seam.axis) == :whole
        and crack.strain == after.strain_if_whole(crack.seam.cell, crack.seam.axis)
        and crack.strength == after.weaker_strength(crack.seam.cell, crack.seam.axis)
    }
}

// Two rounds of cracking keep the rules if each of them does, and nothing moves in the second.
pub proof fn cracks_add_up(first: Film, second: Film, third: Film) {
  require keeps_cracks(first, second) and cracks_only_if_overstrained(first, second)
  require keeps_cracks(second, third) and cracks_only_if_overstrained(second, third)
  require third.stands_as(second)
  claim keeps_cracks(first, third) and cracks_only_if_overstrained(first, third)

  prove every crack in third.cracks {
    third.strain_if_whole(crack.seam.cell, crack.seam.axis)
        == second.strain_if_whole(crack.seam.cell, crack.seam.axis)
      and third.weaker_strength(crack.seam.cell, crack.seam.axis)
        == second.weaker_strength(crack.seam.cell, crack.seam.axis)
  }
}

// ## No strain crosses a crack

// Whether two films have the same paint in a cell, and it has moved in the same way.
spec fn match_at(a: Film, b: Film, cell: Int) -> Bool {
  a.paint[cell] == b.paint[cell] and a.motions[cell] == b.motions[cell]
}

// Whether they have the same joint here, and match at both ends of it if it's whole.
spec fn match_across(a: Film, b: Film, cell: Int, axis: Axis) -> Bool {
  a.joint(cell, axis) == b.joint(cell, axis)
    and if a.joint(cell, axis) == :whole {
      match_at(a, b, cell) and match_at(a, b, cell + a.lattice.stride(axis))
    }
}

// Change anything you like beyond a cell's cracks. It's still strained just as much on every side,
// and still slides in just the same way.
pub proof fn cracks_pass_no_strain(a: Film, b: Film, cell: Size) {
  require a.lattice == b.lattice and cell < a.paint.size == b.paint.size and match_at(a, b, cell)
  require every axis: Axis {
    match_across(a, b, cell, axis) and match_across(a, b, cell - a.lattice.stride(axis), axis)
  }

  claim a.next_motion(cell) == b.next_motion(cell)
  claim every axis: Axis { a.strain(cell, axis) == b.strain(cell, axis) }
  claim every axis: Axis {
    a.strain(cell - a.lattice.stride(axis), axis) == b.strain(cell - a.lattice.stride(axis), axis)
  }

  prove a.net_pull(cell, :east) == b.net_pull(cell, :east)
  prove a.net_pull(cell, :south_east) == b.net_pull(cell, :south_east)
  prove a.net_pull(cell, :south_west) == b.net_pull(cell, :south_west)
}
