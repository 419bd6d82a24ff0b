// The figures that a student writes down, to compare one painter with another.
import ./diagnosis { Cause }
import ./film { Film }
import ./oil { share }
import ./painting { Painting }

// The side of a cell, in millimeters.
const crack_length = 0.577

// `width` is the cracks' mean gap in microns. `wrinkled` is a share of the painted cells, and
// `oil_lost` is a share of all the oil.
pub data Findings {
  first_crack_day: F64?,
  commonest_cause: Cause?,
  crack_meters: F64,
  width: Int?,
  wrinkled: F64,
  oil_lost: F64,
}

pub fn Findings.of(painting: Painting) -> Findings {
  claim (result.commonest_cause is none) == painting.film.cracks.is_empty()
  claim every other: Cause {
    if result.commonest_cause is some(cause) {
      painting.diagnoses.count(crack => crack.cause == cause)
        >= painting.diagnoses.count(crack => crack.cause == other)
    }
  }

  // The width is within half a micron of the mean of all the gaps, which are in nanometers.
  spec cracks = painting.film.cracks
  spec gaps = cracks.sum(crack => painting.film.gap(crack.seam.cell, crack.seam.axis))
  claim (result.width is none) == cracks.is_empty()
  claim if result.width is some(width) {
    (1000 * width - 500) * cracks.size <= gaps < (1000 * width + 500) * cracks.size
  }

  (diagnoses, oil) = (painting.diagnoses, painting.strata.oil)
  commonest = Cause.all.max_by(cause => diagnoses.count(crack => crack.cause == cause))
  painted_cells = painting.film.paint.count(paint => paint.strength > 0)
  Findings {
    first_crack_day: diagnoses.first()?.day,
    commonest_cause: if diagnoses.is_empty() { none } else { commonest },
    crack_meters: F64(diagnoses.size) * crack_length / 1000.0,
    width: mean_width(painting.film),
    wrinkled: F64(painting.wear.count(cell => cell.wrinkles > 0.2)) / F64(max(painted_cells, 1)),
    oil_lost: share(oil.air, oil.poured),
  }
}

// A gap is in millionths of a cell, so a thousand make a micron.
fn mean_width(film: Film) -> Int? {
  count = film.cracks.size
  if count == 0 { return none }
  gaps = film.cracks.sum(crack => film.gap(crack.seam.cell, crack.seam.axis))
  (gaps + 500 * count) / (1000 * count)
}
