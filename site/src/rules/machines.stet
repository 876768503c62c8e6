// Gates, shuttles and fruit trees. Each is just a fixed timetable and a clock. What it's doing is
// worked out from those two and never stored, so nothing but its own clock can make it act.
import ./gravity { Ticks }
import ./grid { Direction, Square }

pub type Positive = Int where it >= 1

// A gate is shut and then open, over and over.
pub data Gate { square: Square, shut_for: Positive, open_for: Positive, clock: Ticks = 0 }

pub fn Gate.cycle(self) -> Positive { @shut_for + @open_for }

// How far the gate's clock is into its present cycle.
pub fn Gate.phase(self) -> Ticks { @clock % @cycle() }

pub fn Gate.is_open(self) -> Bool { @phase() >= @shut_for }

pub fn Gate.ticks_to_change(self) -> Positive {
  if @is_open() { @cycle() - @phase() } else { @shut_for - @phase() }
}

// A shuttle goes `reach` squares from its dock in a straight line, comes back, and sets out again.
// It advances by one square for every `pace` ticks.
pub data Shuttle {
  dock: Square,
  heading: Direction,
  reach: Positive,
  pace: Positive,
  clock: Ticks = 0,
}

pub fn Shuttle.stop(self, steps: Int) -> Square { @dock.toward(@heading, steps: steps) }

// How many squares the shuttle has gone on its present round trip.
pub fn Shuttle.leg(self) -> Int { (@clock / @pace) % (2 * @reach) }

pub fn Shuttle.is_outbound(self) -> Bool { @leg() < @reach }

pub fn Shuttle.steps_from_dock(self) -> Int {
  // A shuttle never leaves its track.
  claim 0 <= result <= @reach

  if @is_outbound() { @leg() } else { 2 * @reach - @leg() }
}

pub fn Shuttle.square(self) -> Square { @stop(@steps_from_dock()) }
pub fn Shuttle.track(self) -> List<Square> { List.filled_by(@reach + 1, steps => @stop(steps)) }
pub fn Shuttle.ticks_to_advance(self) -> Positive { @pace - @clock % @pace }

// Once a tree is ripe it stays ripe, and has enough fruit for both twins.
pub data Tree { square: Square, ripe_at: Positive, clock: Ticks = 0 }

pub fn Tree.is_ripe(self) -> Bool { @clock >= @ripe_at }
pub fn Tree.ticks_to_ripen(self) -> Ticks { max(0, @ripe_at - @clock) }

// The page shows a countdown for each machine, and players plan by them. These say that a machine
// does nothing before its countdown runs out, and acts when it does.
pub proof fn gate_countdown_is_exact(gate: Gate, later: Ticks) {
  require gate.clock <= later <= gate.clock + gate.ticks_to_change()
  claim (Gate { ..gate, clock: later }.is_open() != gate.is_open())
    == (later == gate.clock + gate.ticks_to_change())
}

pub proof fn shuttle_countdown_is_exact(shuttle: Shuttle, later: Ticks) {
  require shuttle.clock <= later <= shuttle.clock + shuttle.ticks_to_advance()
  claim Shuttle { ..shuttle, clock: later }.square().steps_to(shuttle.square())
    == (if later == shuttle.clock + shuttle.ticks_to_advance() { 1 } else { 0 })
}

pub proof fn tree_countdown_is_exact(tree: Tree, later: Ticks) {
  require tree.clock <= later
  claim Tree { ..tree, clock: later }.is_ripe() == (later >= tree.clock + tree.ticks_to_ripen())
}
