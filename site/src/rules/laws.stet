// What's true of every move in every world.
import ./gravity { lawful_rate }
import ./grid { Direction, Square }
import ./machines { Gate, Shuttle, Tree }
import ./moves { Move, Refusal, can_move, play, refusal, square_during }
import ./world { Who, World }

// The rates are those after any push, and the squares are those before any shuttle has moved on.
pub proof fn every_clock_gains_its_squares_rate(world: World, move: Move, next: World) {
  require identical(play(world, move), some(next))

  spec mover = world.twin(move.who)
  spec brother = world.twin(move.who.brother())
  claim next.twin(move.who).clock
    == mover.clock + lawful_rate(next.stars, mover.square.toward(move.direction))
  claim next.twin(move.who.brother()).clock
    == brother.clock + lawful_rate(next.stars, brother.square)

  claim every i, star in world.stars {
    next.stars[i].clock == star.clock + lawful_rate(next.stars, next.stars[i].square)
  }

  claim every i, gate in world.gates {
    next.gates[i].clock == gate.clock + lawful_rate(next.stars, gate.square)
  }

  claim every i, shuttle in world.shuttles {
    next.shuttles[i].clock == shuttle.clock + lawful_rate(next.stars, shuttle.square())
  }

  claim every i, tree in world.trees {
    next.trees[i].clock == tree.clock + lawful_rate(next.stars, tree.square)
  }
}

pub proof fn no_clock_runs_backward(world: World, move: Move, next: World) {
  require identical(play(world, move), some(next))

  claim next.castor.clock >= world.castor.clock and next.pollux.clock >= world.pollux.clock
  claim every i, star in world.stars { next.stars[i].clock >= star.clock }
  claim every i, gate in world.gates { next.gates[i].clock >= gate.clock }
  claim every i, shuttle in world.shuttles { next.shuttles[i].clock >= shuttle.clock }
  claim every i, tree in world.trees { next.trees[i].clock >= tree.clock }
}

// A machine's behavior is worked out from its fields, and the clock is the only one that changes.
pub proof fn a_machine_changes_only_by_its_clock(world: World, move: Move, next: World) {
  require identical(play(world, move), some(next))

  claim next.gates.size == world.gates.size
  claim next.shuttles.size == world.shuttles.size
  claim next.trees.size == world.trees.size
  claim every i, gate in world.gates { gate == Gate { ..next.gates[i], clock: gate.clock } }
  claim every i, ferry in world.shuttles {
    ferry == Shuttle { ..next.shuttles[i], clock: ferry.clock }
  }

  claim every i, tree in world.trees { tree == Tree { ..next.trees[i], clock: tree.clock } }
}

pub proof fn a_move_is_one_step_or_one_push(world: World, move: Move, next: World) {
  require identical(play(world, move), some(next))

  spec target = move.target(world)
  spec brother = world.twin(move.who.brother()).square
  claim has_shuttle(world, target) or next.twin(move.who).square == target
  claim has_shuttle(world, brother) or next.twin(move.who.brother()).square == brother
  claim next.stars.size == world.stars.size
  claim every i, star in world.stars {
    next.stars[i].kind == star.kind
      and next.stars[i].square
        == (if star.square == target { target.toward(move.direction) } else { star.square })
  }

  claim next.requested_gap == world.requested_gap and identical(next.decks, world.decks)
}

spec fn has_shuttle(world: World, square: Square) -> Bool {
  any shuttle in world.shuttles { shuttle.square() == square }
}

pub proof fn no_twin_is_left_in_empty_space(world: World, move: Move, next: World, who: Who) {
  require identical(play(world, move), some(next))
  require world.has_footing(world.twin(who).square)

  claim next.decks.has(next.twin(who).square) or has_shuttle(next, next.twin(who).square)
}

pub proof fn no_star_is_pushed_off_the_deck_or_onto_a_twin(world: World, move: Move, next: World) {
  require identical(play(world, move), some(next))

  claim every i, star in next.stars {
    star.square == world.stars[i].square
      or (next.decks.has(star.square) and star.square != world.twin(move.who.brother()).square)
  }
}

// The rule for which moves are allowed, in four parts that don't use the World's own questions.
spec fn has_floor(world: World, square: Square) -> Bool {
  world.decks.has(square) or has_shuttle(world, square)
}

spec fn has_shut_gate(world: World, square: Square) -> Bool {
  any gate in world.gates { gate.square == square and not gate.is_open() }
}

spec fn is_too_heavy(world: World, who: Who, square: Square) -> Bool {
  not world.twin(who).is_strong
    and (any star in world.stars { star.square == square and star.kind == :neutron })
}

spec fn is_blocked(world: World, square: Square, direction: Direction) -> Bool {
  beyond = square.toward(direction)
  (any star in world.stars { star.square == square })
    and (not world.decks.has(beyond)
      or beyond == world.castor.square
      or beyond == world.pollux.square
      or (any star in world.stars { star.square == beyond })
      or (any gate in world.gates { gate.square == beyond })
      or (any tree in world.trees { tree.square == beyond }))
}

// So a lawful push is accepted, as is a step into an open gate, onto a shuttle or under a tree.
// Without this, a game that refused every move would keep the other laws.
pub proof fn just_the_lawful_moves_are_accepted(world: World, move: Move) {
  spec target = world.twin(move.who).square.toward(move.direction)
  claim (play(world, move) is not none)
    == (has_floor(world, target)
      and not has_shut_gate(world, target)
      and not is_too_heavy(world, move.who, target)
      and not is_blocked(world, target, move.direction))
}

pub proof fn a_refusal_gives_a_true_reason(world: World, move: Move, reason: Refusal) {
  require refusal(world, move) == some(reason)

  spec target = world.twin(move.who).square.toward(move.direction)
  claim match reason {
    :empty_space => not has_floor(world, target)
    :gate_shut => has_shut_gate(world, target)
    :too_heavy => is_too_heavy(world, move.who, target)
    :star_blocked => is_blocked(world, target, move.direction)
  }
}

pub proof fn a_twin_is_called_stuck_just_when_he_is(world: World, who: Who) {
  claim can_move(world, who)
    == (any direction: Direction { refusal(world, Move { who, direction }) is none })
}

// The next law says that only ripe fruit makes a twin strong.
pub proof fn only_ripe_fruit_moves_a_neutron_star(world: World, move: Move, next: World) {
  require identical(play(world, move), some(next))

  claim every i, star in world.stars {
    if star.kind == :neutron and next.stars[i].square != star.square {
      world.twin(move.who).is_strong
    }
  }
}

// A tree that ripens during the move counts, and a shuttle's rider is under no tree that he's only
// carried to.
pub proof fn a_twin_is_strong_just_once_he_has_eaten(
  world: World,
  move: Move,
  next: World,
  who: Who,
) {
  require identical(play(world, move), some(next))

  spec square = square_during(world, move, who)
  spec eats = any tree in next.trees { tree.square == square and tree.clock >= tree.ripe_at }
  claim next.twin(who).is_strong == (world.twin(who).is_strong or eats)
}

// It makes no difference whether he has just boarded, or is riding while his brother moves. No
// puzzle lets two shuttles share a square, but if they did, he'd ride the first.
pub proof fn a_rider_goes_where_his_shuttle_does(world: World, move: Move, next: World, who: Who) {
  require identical(play(world, move), some(next))

  spec square = square_during(world, move, who)
  claim if has_shuttle(world, square) {
    any i, shuttle in world.shuttles {
      shuttle.square() == square
        and next.twin(who).square == next.shuttles[i].square()
        and (every j in 0..i { world.shuttles[j].square() != square })
    }
  }
}

// Each star is on the deck, and has its square to itself.
pub spec fn stars_stand_alone(world: World) -> Bool {
  every i, star in world.stars {
    world.decks.has(star.square)
      and star.square != world.castor.square
      and star.square != world.pollux.square
      and (every j, other in world.stars { i == j or other.square != star.square })
      and (every gate in world.gates { gate.square != star.square })
      and (every tree in world.trees { tree.square != star.square })
  }
}

// The condition on shuttles is needed, since one that flew over the deck could carry a twin into
// a star. puzzles.tests checks it of the twelve, and that their stars start alone. For a made
// puzzle or a trial, soundness.stet proves both in `a_sound_start_is_safe_to_play`.
pub proof fn nothing_ends_up_inside_a_star(world: World, move: Move, next: World) {
  require identical(play(world, move), some(next))
  require stars_stand_alone(world)
  require every shuttle in next.shuttles { not next.decks.has(shuttle.square()) }

  claim stars_stand_alone(next)
}
