// Chooses which joints to try. The film itself decides whether each of them cracks.
import ./film { Film, Seam, cracks_add_up, cracks_only_if_overstrained, keeps_cracks }
import ./lattice { Axis }

data Candidate { seam: Seam, overload: F64 }

// In each neighborhood only the worst joint goes. That relieves the paint beside it and loads the
// paint at its tip, so cracks run in lines and don't crumble a whole patch.
pub fn split(edit film: Film) {
  claim keeps_cracks(old film, film) and cracks_only_if_overstrained(old film, film)

  // If any side is overstrained, something cracks.
  claim film.cracks.size > old film.cracks.size or film.bears_its_strain()

  var is_waiting = List.filled(film.paint.size, false)
  candidates = overloaded(film).sorted_by(candidate => -candidate.overload)
  for tried, candidate in candidates {
    invariant keeps_cracks(old film, film) and cracks_only_if_overstrained(old film, film)
    invariant if tried == 0 { identical(film, old film) and not is_waiting.has(true) }
    invariant if tried > 0 { film.cracks.size > old film.cracks.size }

    seam = candidate.seam
    ends = [seam.cell, seam.cell + film.lattice.stride(seam.axis)]
    is_worst = not is_waiting[ends[0]] and not is_waiting[ends[1]]
    for cell in ends { mark_joined(film, cell, edit is_waiting) }
    spec before = film
    if is_worst { _ = film.try_to_crack(seam) }
    proof cracks_add_up(old film, before, film)
  }
}

fn overloaded(film: Film) -> List<Candidate> {
  claim every candidate in result {
    film.is_overstrained(candidate.seam.cell, candidate.seam.axis)
  }

  claim if result.is_empty() { film.bears_its_strain() }

  var found = List<Candidate>()
  for cell in 0..film.paint.size {
    invariant if found.is_empty() {
      every done in 0..cell {
        every axis: Axis { not film.is_overstrained(done, axis) }
      }
    }

    for k, axis in Axis.all {
      invariant every candidate in found {
        film.is_overstrained(candidate.seam.cell, candidate.seam.axis)
      }

      invariant if found.is_empty() {
        every other: Axis {
          if Int(other) < k { not film.is_overstrained(cell, other) }
        }
      }

      if film.joint(cell, axis) != :whole { continue }

      // A strain is rounded down, so this is the least that exceeds the strength.
      limit = film.strength(cell, axis) + 1
      squared = film.strain_squared(cell, axis)
      proof compare_squares(squared, limit)
      prove film.is_overstrained(cell, axis) == (squared >= limit * limit)
      if squared < limit * limit { continue }
      found.push(Candidate {
        seam: Seam { cell, axis },
        overload: F64(squared) / F64(limit * limit),
      })
    }
  }

  found
}

// Comparing squares gives the same answer as taking the root.
proof fn compare_squares(squared: Int, limit: Int) {
  require squared >= 0 and limit >= 0
  claim (squared.isqrt() < limit) == (squared < limit * limit)
}

fn mark_joined(film: Film, cell: Size, edit marks: List<Bool>) {
  for axis in Axis.all {
    stride = film.lattice.stride(axis)
    if film.joint(cell, axis) == :whole { marks[cell + stride] = true }
    if film.joint(cell - stride, axis) == :whole { marks[cell - stride] = true }
  }
}
