// How stars slow time.
import ./grid { Square }

// A clock that's far from every star gains this many ticks with each move.
pub const full_rate = 4

pub type Rate = Int where 0 <= it <= full_rate
pub type Ticks = Int where it >= 0

pub table StarKind | mass: Int | label: Str     | needs_strength: Bool {
  dwarf            | 3         | "Yellow dwarf" | false
  giant            | 4         | "Red giant"    | false
  neutron          | 5         | "Neutron star" | true
}

pub data Star { kind: StarKind, square: Square, clock: Ticks = 0 }

// A star takes its mass off its own square's rate, and one tick less for each step away.
fn Star.drag_on(self, square: Square) -> Ticks { max(0, @kind.mass - @square.steps_to(square)) }

pub fn rate_among(stars: [Star], square: Square) -> Rate {
  // Time is slow just where some star is near.
  claim (result < full_rate)
    == (any star in stars { star.square.steps_to(square) < star.kind.mass })

  max(0, full_rate - stars.sum(star => star.drag_on(square)))
}

pub proof fn another_star_never_speeds_time_up(stars: [Star], square: Square) {
  require stars.size > 0
  claim rate_among(stars, square) <= rate_among(stars[..stars.size - 1], square)
}
