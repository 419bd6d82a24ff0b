// Turns the path of a hand into dabs of paint.
import shading { Vec2, random }
import ./paints { Mixture, Pigment }
import ./picture { Dab }

// `white` is the percent of lead white that's mixed in, and `width` is in millimeters.
pub data Brush { pigment: Pigment = :ultramarine, white: Int = 0, width: Int = 8 }

pub fn Brush.mixture(self) -> Mixture { @pigment.mixed(:lead_white, F32(@white) / 100) }

pub fn Brush.radius(self) -> F32 { F32(@width) / 2 }

// A stroke that's under way. It remembers its latest dab, which the next one goes on from.
pub type Stroke { pub readonly latest: Dab }

// `number` makes each stroke's bristles and load a little different.
pub fn Stroke.new(brush: Brush, at: Vec2, number: Int) -> Stroke {
  Stroke {
    latest: Dab {
      from: at,
      to: at,
      radius: brush.radius(),
      mixture: brush.mixture(),
      load: 0.9 + random(2 * number) * 0.3,
      seed: random(2 * number + 1),
    },
  }
}

// Returns none until the hand has gone far enough to show which way it's going.
pub fn Stroke.reach(edit self, at: Vec2) -> Dab? {
  if (at - @latest.to).length() < 0.5 + @latest.radius * 0.3 { return none }
  travel = @latest.travel + (@latest.to - @latest.from).length()
  @latest = Dab { ..@latest, from: @latest.to, to: at, travel }
  @latest
}
