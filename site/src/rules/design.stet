// A puzzle's start as its maker has it, which may be unfinished or unsound.
import bytes { Bytes }
import json { Json }
import ./gravity { Star }
import ./grid { Decks, Square }
import ./journey { Ages, ages_in }
import ./machines { Gate, Shuttle, Tree }
import ./world { Twin, Who, World }

pub const most_stars = 6
pub const most_machines = 6

// The numbers that are the maker's to set. No longer reach fits on the widest board.
pub table Setting | least: Int | most: Int {
  columns         | 1          | 10
  rows            | 1          | 8
  gap             | -99        | 99
  clock           | 0          | 99
  gate_time       | 1          | 24
  reach           | 1          | 9
  pace            | 4          | 24
  ripening        | 1          | 99
}

pub fn Setting.allows(self, value: Int) -> Bool { @least <= value <= @most }

// `gap` is how much older Castor is to be.
pub data Design {
  decks: Decks,
  gap: Int = 0,
  ages: Ages = Ages { castor: 0, pollux: 0 },
  castor: Square? = none,
  pollux: Square? = none,
  stars: List<Star> = [],
  gates: List<Gate> = [],
  shuttles: List<Shuttle> = [],
  trees: List<Tree> = [],
}

pub Design is Bytes, Json

pub fn Design.blank() -> Design {
  Design { decks: Decks { rows: List.filled(5, List.filled(7, false)) } }
}

pub fn Design.copy_of(start: World) -> Design {
  Design {
    decks: start.decks.value,
    gap: start.requested_gap,
    ages: ages_in(start),
    castor: start.castor.square,
    pollux: start.pollux.square,
    stars: start.stars,
    gates: start.gates,
    shuttles: start.shuttles,
    trees: start.trees,
  }
}

// Returns none if a twin is missing.
pub fn Design.start(self) -> World? {
  claim (result is none) == (@castor is none or @pollux is none)
  claim if result is some(start) { Design.copy_of(start) == self }
  claim if result is some(start) { not start.castor.is_strong and not start.pollux.is_strong }

  World {
    decks: Frozen.of(@decks),
    castor: Twin { square: try @castor, clock: @ages.castor },
    pollux: Twin { square: try @pollux, clock: @ages.pollux },
    requested_gap: @gap,
    stars: @stars,
    gates: @gates,
    shuttles: @shuttles,
    trees: @trees,
  }
}

pub fn Design.square_of(self, who: Who) -> Square? {
  if who == :castor { @castor } else { @pollux }
}

pub fn Design.machine_count(self) -> Int { @gates.size + @shuttles.size + @trees.size }

pub fn Design.is_on_board(self, square: Square) -> Bool {
  0 <= square.y < @decks.rows.size and 0 <= square.x < @decks.rows[square.y].size
}

// Whether the workshop could have built this. One from outside is asked this before anything else,
// since its numbers could be of any size.
pub fn Design.is_within_limits(self) -> Bool {
  Setting.rows.allows(@decks.rows.size)
    and @decks.rows.all(row => Setting.columns.allows(row.size) and row.size == @decks.rows[0].size)
    and Setting.gap.allows(@gap)
    and Setting.clock.allows(@ages.castor)
    and Setting.clock.allows(@ages.pollux)
    and (@castor.map(it => @is_on_board(it)) else true)
    and (@pollux.map(it => @is_on_board(it)) else true)
    and @stars.size <= most_stars
    and @machine_count() <= most_machines
    and @stars.all(it => it.clock == 0)
    and @gates.all(is_gate_within_limits)
    and @shuttles.all(is_shuttle_within_limits)
    and @trees.all(it => Setting.ripening.allows(it.ripe_at) and Setting.clock.allows(it.clock))
    and @has_in_order(@stars.map(it => it.square))
    and @has_in_order(@gates.map(it => it.square))
    and @has_in_order(@shuttles.map(it => it.dock))
    and @has_in_order(@trees.map(it => it.square))
}

fn is_gate_within_limits(gate: Gate) -> Bool {
  Setting.gate_time.allows(gate.shut_for)
    and Setting.gate_time.allows(gate.open_for)
    and Setting.clock.allows(gate.clock)
}

fn is_shuttle_within_limits(shuttle: Shuttle) -> Bool {
  Setting.reach.allows(shuttle.reach)
    and Setting.pace.allows(shuttle.pace)
    and Setting.clock.allows(shuttle.clock)
}

// Pieces are kept in reading order, so designs are equal whichever piece was placed first.
fn Design.has_in_order(self, squares: [Square]) -> Bool {
  for i in 1..squares.size {
    if squares[i - 1].reading_order() >= squares[i].reading_order() { return false }
  }

  squares.all(it => @is_on_board(it))
}

// The limits as README.md gives them, with numbers of their own.
pub proof fn the_limits_are_kept(design: Design) {
  require design.is_within_limits()

  claim 1 <= design.decks.rows.size <= 8
  claim every row in design.decks.rows { 1 <= row.size <= 10 }
  claim design.stars.size <= 6
  claim design.gates.size + design.shuttles.size + design.trees.size <= 6
  claim -99 <= design.gap <= 99 and design.ages.castor <= 99 and design.ages.pollux <= 99
  claim every it in design.gates { it.shut_for <= 24 and it.open_for <= 24 and it.clock <= 99 }
  claim every it in design.shuttles { 4 <= it.pace <= 24 and it.clock <= 99 }
  claim every it in design.trees { it.ripe_at <= 99 and it.clock <= 99 }
}
