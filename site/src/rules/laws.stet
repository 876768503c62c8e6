// What's true of every move in every world.
import ./grid { Square }
import ./machines { Gate, Shuttle, Tree }
import ./moves { Move, play }
import ./world { Who, World }

// The rates are those after any push, and the squares are those before any shuttle has moved on.
pub proof fn every_clock_gains_its_squares_rate(world: World, move: Move, next: World) {
  require identical(play(world, move), some(next))

  spec mover = world.twin(move.who)
  spec brother = world.twin(move.who.brother())
  claim next.twin(move.who).clock == mover.clock + next.rate_at(mover.square.toward(move.direction))
  claim next.twin(move.who.brother()).clock == brother.clock + next.rate_at(brother.square)

  claim every i, star in world.stars {
    next.stars[i].clock == star.clock + next.rate_at(next.stars[i].square)
  }

  claim every i, gate in world.gates {
    next.gates[i].clock == gate.clock + next.rate_at(gate.square)
  }

  claim every i, shuttle in world.shuttles {
    next.shuttles[i].clock == shuttle.clock + next.rate_at(shuttle.square())
  }

  claim every i, tree in world.trees {
    next.trees[i].clock == tree.clock + next.rate_at(tree.square)
  }
}

pub proof fn no_clock_runs_backward(world: World, move: Move, next: World) {
  require identical(play(world, move), some(next))

  claim next.castor.clock >= world.castor.clock and next.pollux.clock >= world.pollux.clock
  claim every i, star in world.stars { next.stars[i].clock >= star.clock }
  claim every i, gate in world.gates { next.gates[i].clock >= gate.clock }
  claim every i, shuttle in world.shuttles { next.shuttles[i].clock >= shuttle.clock }
  claim every i, tree in world.trees { next.trees[i].clock >= tree.clock }
}

// A machine's behavior is worked out from its fields, and the clock is the only one that changes.
pub proof fn a_machine_changes_only_by_its_clock(world: World, move: Move, next: World) {
  require identical(play(world, move), some(next))

  claim next.gates.size == world.gates.size
  claim next.shuttles.size == world.shuttles.size
  claim next.trees.size == world.trees.size
  claim every i, gate in world.gates { gate == Gate { ..next.gates[i], clock: gate.clock } }
  claim every i, ferry in world.shuttles {
    ferry == Shuttle { ..next.shuttles[i], clock: ferry.clock }
  }

  claim every i, tree in world.trees { tree == Tree { ..next.trees[i], clock: tree.clock } }
}

pub proof fn a_move_is_one_step_or_one_push(world: World, move: Move, next: World) {
  require identical(play(world, move), some(next))

  spec target = move.target(world)
  spec brother = world.twin(move.who.brother()).square
  claim has_shuttle(world, target) or next.twin(move.who).square == target
  claim has_shuttle(world, brother) or next.twin(move.who.brother()).square == brother
  claim next.stars.size == world.stars.size
  claim every i, star in world.stars {
    next.stars[i].kind == star.kind
      and next.stars[i].square
        == (if star.square == target { target.toward(move.direction) } else { star.square })
  }

  claim next.requested_gap == world.requested_gap and identical(next.decks, world.decks)
}

spec fn has_shuttle(world: World, square: Square) -> Bool {
  any shuttle in world.shuttles { shuttle.square() == square }
}

pub proof fn no_twin_is_left_in_empty_space(world: World, move: Move, next: World, who: Who) {
  require identical(play(world, move), some(next))
  require world.has_footing(world.twin(who).square)

  claim next.decks.has(next.twin(who).square) or has_shuttle(next, next.twin(who).square)
}

pub proof fn no_star_is_pushed_off_the_deck_or_onto_a_twin(world: World, move: Move, next: World) {
  require identical(play(world, move), some(next))

  claim every i, star in next.stars {
    star.square == world.stars[i].square
      or (next.decks.has(star.square) and star.square != world.twin(move.who.brother()).square)
  }
}

pub proof fn nobody_steps_into_a_shut_gate(world: World, move: Move) {
  claim every gate in world.gates {
    if gate.square == move.target(world) and not gate.is_open() { play(world, move) is none }
  }
}

// Without this, a game that refused every move would keep all of the laws above.
pub proof fn a_step_onto_bare_deck_is_never_refused(world: World, move: Move) {
  claim if world.is_bare(move.target(world)) { play(world, move) is not none }
}

pub proof fn only_ripe_fruit_moves_a_neutron_star(world: World, move: Move, next: World) {
  require identical(play(world, move), some(next))

  claim every i, star in world.stars {
    if star.kind == :neutron and next.stars[i].square != star.square {
      world.twin(move.who).is_strong
    }
  }

  claim every who: Who {
    if next.twin(who).is_strong and not world.twin(who).is_strong {
      any tree in next.trees { tree.clock >= tree.ripe_at }
    }
  }
}
