// Chooses which joints to try. The film itself decides whether each of them cracks.
import ./film { Film, Seam }
import ./lattice { Axis }

data Candidate { seam: Seam, overload: F64 }

// In each neighborhood only the worst joint goes. That relieves the paint beside it and loads the
// paint at its tip, so cracks run in lines and don't crumble a whole patch.
pub fn split(edit film: Film) {
  var is_waiting = List.filled(film.paint.size, false)
  for candidate in overloaded(film).sorted_by(candidate => -candidate.overload) {
    seam = candidate.seam
    ends = [seam.cell, seam.cell + film.lattice.stride(seam.axis)]
    is_worst = not is_waiting[ends[0]] and not is_waiting[ends[1]]
    for cell in ends { mark_joined(film, cell, edit is_waiting) }
    if is_worst { _ = film.try_to_crack(seam) }
  }
}

fn overloaded(film: Film) -> List<Candidate> {
  var found = List<Candidate>()
  for cell in 0..film.paint.size {
    for axis in Axis.all {
      if film.joint(cell, axis) != :whole { continue }

      // A strain is rounded down, so this is the least that exceeds the strength.
      limit = film.strength(cell, axis) + 1
      squared = film.strain_squared(cell, axis)
      if squared < limit * limit { continue }
      found.push(Candidate {
        seam: Seam { cell, axis },
        overload: F64(squared) / F64(limit * limit),
      })
    }
  }

  found
}

fn mark_joined(film: Film, cell: Size, edit marks: List<Bool>) {
  for axis in Axis.all {
    stride = film.lattice.stride(axis)
    if film.joint(cell, axis) == :whole { marks[cell + stride] = true }
    if film.joint(cell - stride, axis) == :whole { marks[cell - stride] = true }
  }
}
