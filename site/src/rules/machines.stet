// Gates, shuttles and fruit trees. Each is just a fixed timetable and a clock. What it's doing is
// worked out from those two and never stored, so nothing but its own clock can make it act.
import bytes { Bytes }
import json { Json }
import ./gravity { Ticks }
import ./grid { Direction, Square }

pub type Positive = Int where it >= 1

// A gate is shut and then open, over and over.
pub data Gate { square: Square, shut_for: Positive, open_for: Positive, clock: Ticks = 0 }
pub Gate is Bytes, Json

pub fn Gate.cycle(self) -> Positive { @shut_for + @open_for }

// How far the gate's clock is into its present cycle.
pub fn Gate.phase(self) -> Ticks { @clock % @cycle() }

pub fn Gate.is_open(self) -> Bool { @phase() >= @shut_for }

pub fn Gate.ticks_to_change(self) -> Positive {
  if @is_open() { @cycle() - @phase() } else { @shut_for - @phase() }
}

// A shuttle goes `reach` squares from its dock in a straight line, comes back, and sets out again.
// It advances by one square for every `pace` ticks.
pub data Shuttle {
  dock: Square,
  heading: Direction,
  reach: Positive,
  pace: Positive,
  clock: Ticks = 0,
}

pub Shuttle is Bytes, Json

pub fn Shuttle.stop(self, steps: Int) -> Square { @dock.toward(@heading, steps: steps) }

// How many squares the shuttle has gone on its present round trip.
pub fn Shuttle.leg(self) -> Int { (@clock / @pace) % (2 * @reach) }

pub fn Shuttle.is_outbound(self) -> Bool { @leg() < @reach }

pub fn Shuttle.steps_from_dock(self) -> Int {
  // A shuttle never leaves its track.
  claim 0 <= result <= @reach

  if @is_outbound() { @leg() } else { 2 * @reach - @leg() }
}

pub fn Shuttle.square(self) -> Square { @stop(@steps_from_dock()) }

pub fn Shuttle.track(self) -> List<Square> {
  claim result.size == @reach + 1
  claim every steps, square in result { square == @dock.toward(@heading, steps: steps) }

  List.filled_by(@reach + 1, steps => @stop(steps))
}

pub fn Shuttle.ticks_to_advance(self) -> Positive { @pace - @clock % @pace }

// Once a tree is ripe it stays ripe, and has enough fruit for both twins.
pub data Tree { square: Square, ripe_at: Positive, clock: Ticks = 0 }
pub Tree is Bytes, Json

pub fn Tree.is_ripe(self) -> Bool { @clock >= @ripe_at }
pub fn Tree.ticks_to_ripen(self) -> Ticks { max(0, @ripe_at - @clock) }

// The page shows a countdown for each machine, and players plan by them. These say that a machine
// does nothing before its countdown runs out, and acts when it does.
pub proof fn gate_countdown_is_exact(gate: Gate, later: Ticks) {
  require gate.clock <= later <= gate.clock + gate.ticks_to_change()
  claim (Gate { ..gate, clock: later }.is_open() != gate.is_open())
    == (later == gate.clock + gate.ticks_to_change())
}

pub proof fn shuttle_countdown_is_exact(shuttle: Shuttle, later: Ticks) {
  require shuttle.clock <= later <= shuttle.clock + shuttle.ticks_to_advance()
  claim Shuttle { ..shuttle, clock: later }.square().steps_to(shuttle.square())
    == (if later == shuttle.clock + shuttle.ticks_to_advance() { 1 } else { 0 })
}

pub proof fn tree_countdown_is_exact(tree: Tree, later: Ticks) {
  require tree.clock <= later
  claim Tree { ..tree, clock: later }.is_ripe() == (later >= tree.clock + tree.ticks_to_ripen())
}

// The countdowns could all be exact for the wrong timetable. These say what the timetables are.
pub proof fn a_gate_is_shut_and_then_open(gate: Gate, cycles: Ticks, ticks: Ticks) {
  require ticks < gate.shut_for + gate.open_for
  require gate.clock == cycles * (gate.shut_for + gate.open_for) + ticks

  claim gate.is_open() == (ticks >= gate.shut_for)
}

pub proof fn a_shuttle_goes_out_and_comes_back(shuttle: Shuttle, trips: Ticks, steps: Ticks) {
  require steps < 2 * shuttle.reach
  require shuttle.clock / shuttle.pace == trips * 2 * shuttle.reach + steps

  claim shuttle.square().steps_to(shuttle.dock) == shuttle.reach - (shuttle.reach - steps).abs()
  claim shuttle.track().has(shuttle.square())
}

// The board points a shuttle by `is_outbound`.
pub proof fn a_shuttle_goes_the_way_that_it_points(shuttle: Shuttle, later: Ticks) {
  require later == shuttle.clock + shuttle.ticks_to_advance()

  claim Shuttle { ..shuttle, clock: later }.square()
    == shuttle.square().toward(shuttle.heading, steps: if shuttle.is_outbound() { 1 } else { -1 })
}

pub proof fn a_tree_is_ripe_from_its_tick_on(tree: Tree) {
  claim tree.is_ripe() == (tree.clock >= tree.ripe_at)
}
