// How stars slow time.
import bytes { Bytes }
import json { Json }
import ./grid { Square }

// A clock that's far from every star gains this many ticks with each move.
pub const full_rate = 4

pub type Rate = Int where 0 <= it <= full_rate
pub type Ticks = Int where it >= 0

pub table StarKind | mass: Int | label: Str     | needs_strength: Bool {
  dwarf            | 3         | "Yellow dwarf" | false
  giant            | 4         | "Red giant"    | false
  neutron          | 5         | "Neutron star" | true
}

pub data Star { kind: StarKind, square: Square, clock: Ticks = 0 }
pub Star is Bytes, Json

// A star takes its mass off its own square's rate, and one tick less for each step away.
fn Star.drag_on(self, square: Square) -> Ticks { max(0, @kind.mass - @square.steps_to(square)) }

// The rule as README.md gives it. It has its own numbers and its own distance, so that a slip in
// the code's can't change both.
pub spec fn lawful_rate(stars: [Star], square: Square) -> Int {
  max(0, 4 - stars.sum(star => lawful_pull(star, square)))
}

spec fn lawful_pull(star: Star, square: Square) -> Int {
  mass = match star.kind {
    :dwarf => 3
    :giant => 4
    :neutron => 5
  }

  max(0, mass - (star.square.x - square.x).abs() - (star.square.y - square.y).abs())
}

pub fn rate_among(stars: [Star], square: Square) -> Rate {
  claim result == lawful_rate(stars, square)

  // Time is slow just where some star is near.
  claim (result < full_rate)
    == (any star in stars { star.square.steps_to(square) < star.kind.mass })

  max(0, full_rate - stars.sum(star => star.drag_on(square)))
}

pub proof fn another_star_never_speeds_time_up(stars: [Star], square: Square) {
  require stars.size > 0
  claim rate_among(stars, square) <= rate_among(stars[..stars.size - 1], square)
}
