// Tells which worlds of a puzzle have the same future, however old they are, so that a search need
// only go on from one of them.
import ./gravity { Star, lawful_rate }
import ./grid { Square }
import ./laws
import ./machines { Gate, Shuttle, Tree }
import ./moves { Move, play, refusal, square_during }
import ./world { Twin, Who, World }

pub type Fingerprint {
  gap: Int,
  castor: (Square, Bool),
  pollux: (Square, Bool),
  stars: List<Square>,
  gates: List<Int>,
  shuttles: List<(Int, Int)>,
  trees: List<Int>,
}

pub fn fingerprint(world: World) -> Fingerprint {
  Fingerprint {
    gap: world.gap(),
    castor: (world.castor.square, world.castor.is_strong),
    pollux: (world.pollux.square, world.pollux.is_strong),
    stars: world.stars.map(star => star.square),
    gates: world.gates.map(gate => gate.phase()),
    shuttles: world.shuttles.map(shuttle => (shuttle.leg(), shuttle.ticks_to_advance())),
    trees: world.trees.map(tree => tree.ticks_to_ripen()),
  }
}

// Whether two worlds agree in all that no move can change.
spec fn are_of_one_puzzle(a: World, b: World) -> Bool {
  identical(a.decks, b.decks)
    and a.requested_gap == b.requested_gap
    and a.stars.size == b.stars.size
    and a.gates.size == b.gates.size
    and a.shuttles.size == b.shuttles.size
    and a.trees.size == b.trees.size
    and (every i, star in a.stars { star.kind == b.stars[i].kind })
    and (every i, gate in a.gates { gate == Gate { ..b.gates[i], clock: gate.clock } })
    and (every i, it in a.shuttles { it == Shuttle { ..b.shuttles[i], clock: it.clock } })
    and (every i, tree in a.trees { tree == Tree { ..b.trees[i], clock: tree.clock } })
}

spec fn gates_are_in_step(a: Gate, b: Gate) -> Bool {
  a.clock % (a.shut_for + a.open_for) == b.clock % (b.shut_for + b.open_for)
}

spec fn shuttles_are_in_step(a: Shuttle, b: Shuttle) -> Bool {
  a.clock % a.pace == b.clock % b.pace
    and (a.clock / a.pace) % (2 * a.reach) == (b.clock / b.pace) % (2 * b.reach)
}

spec fn trees_are_in_step(a: Tree, b: Tree) -> Bool {
  min(a.clock, a.ripe_at) == min(b.clock, b.ripe_at)
}

spec fn are_alike(a: World, b: World) -> Bool {
  are_of_one_puzzle(a, b)
    and a.castor.clock - a.pollux.clock == b.castor.clock - b.pollux.clock
    and a.castor == Twin { ..b.castor, clock: a.castor.clock }
    and a.pollux == Twin { ..b.pollux, clock: a.pollux.clock }
    and (every i, star in a.stars { star.square == b.stars[i].square })
    and (every i, gate in a.gates { gates_are_in_step(gate, b.gates[i]) })
    and (every i, shuttle in a.shuttles { shuttles_are_in_step(shuttle, b.shuttles[i]) })
    and (every i, tree in a.trees { trees_are_in_step(tree, b.trees[i]) })
}

// By this law and the next two, any route that reunites the twins from one world does so from every
// world of that puzzle that has the same fingerprint.
pub proof fn just_like_worlds_share_a_fingerprint(a: World, b: World) {
  require are_of_one_puzzle(a, b)

  claim (fingerprint(a) == fingerprint(b)) == are_alike(a, b)
}

pub proof fn like_worlds_allow_the_same(a: World, b: World, move: Move) {
  require are_alike(a, b)

  claim a.is_reunion() == b.is_reunion()
  claim (refusal(a, move) is none) == (refusal(b, move) is none)
}

pub proof fn like_worlds_stay_alike(a: World, b: World, move: Move, next_a: World, next_b: World) {
  require are_alike(a, b)
  require identical(play(a, move), some(next_a)) and identical(play(b, move), some(next_b))

  claim are_alike(next_a, next_b)

  laws.every_clock_gains_its_squares_rate(a, move, next_a)
  laws.every_clock_gains_its_squares_rate(b, move, next_b)
  laws.a_machine_changes_only_by_its_clock(a, move, next_a)
  laws.a_machine_changes_only_by_its_clock(b, move, next_b)
  prove are_of_one_puzzle(next_a, next_b)
  prove every i, star in next_a.stars { star.square == next_b.stars[i].square }
  prove every square: Square {
    lawful_rate(next_a.stars, square) == lawful_rate(next_b.stars, square)
  } by {
    same_rate(next_a.stars, next_b.stars, square)
  }

  prove every i, gate in next_a.gates { gates_are_in_step(gate, next_b.gates[i]) } by {
    gates_keep_in_step(a.gates[i], b.gates[i], gate, next_b.gates[i])
  }

  prove every i, shuttle in next_a.shuttles {
    shuttles_are_in_step(shuttle, next_b.shuttles[i])
  } by {
    shuttles_keep_in_step(a.shuttles[i], b.shuttles[i], shuttle, next_b.shuttles[i])
  }

  // Two ripe trees are in step whatever their clocks say.
  prove every i, tree in next_a.trees { trees_are_in_step(tree, next_b.trees[i]) }

  twins_stay_alike(a, b, move, next_a, next_b, :castor)
  twins_stay_alike(a, b, move, next_a, next_b, :pollux)
}

proof fn same_rate(a: [Star], b: [Star], square: Square) {
  require a.size == b.size
  require every i, star in a { star.square == b[i].square and star.kind == b[i].kind }

  claim lawful_rate(a, square) == lawful_rate(b, square)
}

proof fn twins_stay_alike(a: World, b: World, move: Move, next_a: World, next_b: World, who: Who) {
  require are_alike(a, b) and are_of_one_puzzle(next_a, next_b)
  require identical(play(a, move), some(next_a)) and identical(play(b, move), some(next_b))
  require every i, it in next_a.shuttles { shuttles_are_in_step(it, next_b.shuttles[i]) }
  require every i, tree in next_a.trees { trees_are_in_step(tree, next_b.trees[i]) }

  claim next_a.twin(who).is_strong == next_b.twin(who).is_strong
  claim next_a.twin(who).square == next_b.twin(who).square

  laws.a_twin_is_strong_just_once_he_has_eaten(a, move, next_a, who)
  laws.a_twin_is_strong_just_once_he_has_eaten(b, move, next_b, who)
  prove square_during(a, move, who) == square_during(b, move, who)
  prove every i, tree in next_a.trees {
    tree.square == next_b.trees[i].square
      and (tree.clock >= tree.ripe_at) == (next_b.trees[i].clock >= next_b.trees[i].ripe_at)
  }

  spec square = square_during(a, move, who)
  prove a.shuttles.find_where(it => it.square() == square)
    == b.shuttles.find_where(it => it.square() == square)
  laws.a_rider_goes_where_his_shuttle_does(a, move, next_a, who)
  laws.a_rider_goes_where_his_shuttle_does(b, move, next_b, who)
  if a.shuttles.find_where(it => it.square() == square) is some(i) {
    prove next_a.twin(who).square == next_a.shuttles[i].square()
    prove next_b.twin(who).square == next_b.shuttles[i].square()
    prove shuttles_are_in_step(next_a.shuttles[i], next_b.shuttles[i])
    prove next_a.shuttles[i].square() == next_b.shuttles[i].square()
  } else {
    prove next_a.twin(who).square == square
    prove next_b.twin(who).square == square
  }
}

proof fn gates_keep_in_step(a: Gate, b: Gate, next_a: Gate, next_b: Gate) {
  require a == Gate { ..b, clock: a.clock } and gates_are_in_step(a, b)
  require a == Gate { ..next_a, clock: a.clock } and b == Gate { ..next_b, clock: b.clock }
  require next_a.clock - a.clock == next_b.clock - b.clock

  claim gates_are_in_step(next_a, next_b)
}

proof fn shuttles_keep_in_step(a: Shuttle, b: Shuttle, next_a: Shuttle, next_b: Shuttle) {
  require a == Shuttle { ..b, clock: a.clock } and shuttles_are_in_step(a, b)
  require a == Shuttle { ..next_a, clock: a.clock } and b == Shuttle { ..next_b, clock: b.clock }
  require next_a.clock - a.clock == next_b.clock - b.clock >= 0

  claim shuttles_are_in_step(next_a, next_b)

  spec advances = (a.clock % a.pace + next_a.clock - a.clock) / a.pace
  prove next_a.clock / a.pace == a.clock / a.pace + advances
  prove next_b.clock / a.pace == b.clock / a.pace + advances
}
