// Everything in a puzzle at one moment, and the questions that can be asked about it.
import ./gravity { Rate, Star, Ticks }
import ./grid { Decks, Square }
import ./machines { Gate, Shuttle, Tree }

pub table Who | label: Str {
  castor      | "Castor"
  pollux      | "Pollux"
}

pub fn Who.brother(self) -> Who {
  claim result != self

  if self == :castor { :pollux } else { :castor }
}

// A twin who has eaten fruit is strong.
pub data Twin { square: Square, clock: Ticks = 0, is_strong: Bool = false }

pub data World {
  decks: Frozen<Decks>,
  castor: Twin,
  pollux: Twin,
  requested_gap: Int,
  stars: List<Star> = [],
  gates: List<Gate> = [],
  shuttles: List<Shuttle> = [],
  trees: List<Tree> = [],
}

pub fn World.twin(self, who: Who) -> Twin {
  claim if who == :castor { result == @castor }
  claim if who == :pollux { result == @pollux }

  if who == :castor { @castor } else { @pollux }
}

// This is both the number that's drawn on a square, and what the clocks there gain.
pub fn World.rate_at(self, square: Square) -> Rate {
  claim result == gravity.lawful_rate(@stars, square)

  gravity.rate_among(@stars, square)
}

// How much older Castor is than Pollux. It's negative if he's the younger.
pub fn World.gap(self) -> Int { @castor.clock - @pollux.clock }

pub fn World.are_together(self) -> Bool { @castor.square == @pollux.square }

pub fn World.is_reunion(self) -> Bool {
  claim result
    == (@castor.square == @pollux.square and @castor.clock == @pollux.clock + @requested_gap)

  @are_together() and @gap() == @requested_gap
}

pub fn World.has_star(self, square: Square) -> Bool { @stars.any(star => star.square == square) }

pub fn World.has_footing(self, square: Square) -> Bool {
  @decks.has(square) or @shuttles.any(shuttle => shuttle.square() == square)
}

// Whether this is a square of deck with nothing on it.
pub fn World.is_bare(self, square: Square) -> Bool {
  @decks.has(square)
    and square != @castor.square
    and square != @pollux.square
    and not @has_star(square)
    and not @gates.any(gate => gate.square == square)
    and not @trees.any(tree => tree.square == square)
}
