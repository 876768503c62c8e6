// What a move does. A twin steps, pushing any star that's in his way. Then everything ages by the
// rate of the square that it's on, and the shuttles take their riders with them.
import bytes { Bytes }
import json { Json }
import ./gravity { Star, Ticks, lawful_rate }
import ./grid { Direction, Square }
import ./machines { Gate, Shuttle, Tree }
import ./world { Twin, Who, World }

pub data Move { who: Who, direction: Direction }
pub Move is Bytes, Json

pub type Refusal = empty_space | gate_shut | too_heavy | star_blocked

pub const every_move: List<Move> =
  Who.all.flat_map(who => { Direction.all.map(direction => Move { who, direction }) })

claim every move: Move { every_move.has(move) }

pub fn Move.target(self, world: World) -> Square { world.twin(@who).square.toward(@direction) }

// Returns none if the move is allowed.
pub fn refusal(world: World, move: Move) -> Refusal? {
  target = move.target(world)
  if not world.has_footing(target) { return :empty_space }
  if world.gates.any(gate => gate.square == target and not gate.is_open()) { return :gate_shut }
  if not world.has_star(target) { return none }

  needs_strength = world.stars.any(star => star.square == target and star.kind.needs_strength)
  if needs_strength and not world.twin(move.who).is_strong { return :too_heavy }
  if not world.is_bare(target.toward(move.direction)) { return :star_blocked }
  none
}

pub fn can_move(world: World, who: Who) -> Bool {
  Direction.all.any(direction => refusal(world, Move { who, direction }) is none)
}

// Where a twin is while a move's time passes, which is before any shuttle has carried him on.
pub spec fn square_during(world: World, move: Move, who: Who) -> Square {
  if who == move.who { move.target(world) } else { world.twin(who).square }
}

// Returns the world after the move, or none if the move is refused.
pub fn play(world: World, move: Move) -> World? {
  claim (result is none) == (refusal(world, move) is not none)

  if refusal(world, move) is none { after(world, move) } else { none }
}

fn after(world: World, move: Move) -> World {
  // Every clock gains the rate of its square, as that's shown once any star has been pushed.
  claim every who: Who {
    result.twin(who).clock
      == world.twin(who).clock + lawful_rate(result.stars, square_during(world, move, who))
  }

  claim every i, star in world.stars {
    result.stars[i].clock == star.clock + lawful_rate(result.stars, result.stars[i].square)
  }

  claim every i, gate in world.gates {
    result.gates[i].clock == gate.clock + lawful_rate(result.stars, gate.square)
  }

  claim every i, shuttle in world.shuttles {
    result.shuttles[i].clock == shuttle.clock + lawful_rate(result.stars, shuttle.square())
  }

  claim every i, tree in world.trees {
    result.trees[i].clock == tree.clock + lawful_rate(result.stars, tree.square)
  }

  stars = world.stars.map(star => pushed(star, move.target(world), move.direction))
  shuttles = world.shuttles.map(it => Shuttle { ..it, clock: aged(it.clock, it.square(), stars) })
  trees = world.trees.map(it => Tree { ..it, clock: aged(it.clock, it.square, stars) })
  moved = World {
    ..world,
    stars: stars.map(it => Star { ..it, clock: aged(it.clock, it.square, stars) }),
    gates: world.gates.map(it => Gate { ..it, clock: aged(it.clock, it.square, stars) }),
    shuttles,
    trees,
  }

  World {
    ..moved,
    castor: twin_after(:castor, move, world, moved),
    pollux: twin_after(:pollux, move, world, moved),
  }
}

fn aged(clock: Ticks, square: Square, stars: [Star]) -> Ticks {
  clock + gravity.rate_among(stars, square)
}

fn pushed(star: Star, target: Square, direction: Direction) -> Star {
  if star.square == target { Star { ..star, square: target.toward(direction) } } else { star }
}

// In `moved`, everything but the twins has already had its turn.
fn twin_after(who: Who, move: Move, before: World, moved: World) -> Twin {
  twin = before.twin(who)
  square = if who == move.who { twin.square.toward(move.direction) } else { twin.square }
  ridden = before.shuttles.find_where(shuttle => shuttle.square() == square)
  Twin {
    square: if ridden is some(i) { moved.shuttles[i].square() } else { square },
    clock: aged(twin.clock, square, moved.stars),
    is_strong: twin.is_strong or moved.trees.any(tree => tree.square == square and tree.is_ripe()),
  }
}
