import ./fingerprint { fingerprint }
import ./gravity { full_rate }
import ./journey { Journey }
import ./laws

expect Set.of(all.map(puzzle => puzzle.title)).size == all.size

test "each puzzle's solution ends in a reunion, and has none before that" {
  puzzle = all[each(0..all.size)]
  var journey = Journey(puzzle.start)
  for move in puzzle.solution { expect journey.play(move) }
  expect journey.world.is_reunion()
}

// Tries every route of up to `limit` moves, shortest first. It skips only a world whose fingerprint
// it has seen, which is proved to lose nothing.
fn fewest_moves(start: World, limit: Int) -> Int? {
  var seen = Set.of([fingerprint(start)]), worlds: List<World> = [start]
  for move_count in 1..=limit {
    for world in replace(edit worlds, []) {
      for move in moves.every_move {
        next = moves.play(world, move) else continue
        if next.is_reunion() { return move_count }
        if seen.add(fingerprint(next)) { worlds.push(next) }
      }
    }
  }

  none
}

test "each puzzle's par is the fewest moves that solve it" {
  set_time_limit(5m)
  puzzle = all[each(0..all.size)]
  expect fewest_moves(puzzle.start, puzzle.par()) == puzzle.par()
}

test "gates and trees stand on the deck, clear of the stars" {
  world = all[each(0..all.size)].start
  for square in world.gates.map(gate => gate.square) + world.trees.map(tree => tree.square) {
    expect world.decks.has(square) and not world.has_star(square)
  }
}

test "each puzzle starts with its twins on the deck, and its stars alone" {
  world = all[each(0..all.size)].start
  expect world.decks.has(world.castor.square) and world.decks.has(world.pollux.square)
  claim laws.stars_stand_alone(world)
}

// Otherwise a shuttle could carry a twin into a star, a gate or another shuttle, or skip a stop.
test "each shuttle has empty space to itself, and goes one square at a time" {
  world = all[each(0..all.size)].start
  tracks = world.shuttles.flat_map(shuttle => shuttle.track())
  expect Set.of(tracks).size == tracks.size
  expect not tracks.any(square => world.decks.has(square))
  expect world.shuttles.all(shuttle => shuttle.pace >= full_rate)
}

test "wandering off a solution never puts a twin in a star or in space" (
  wandering: List<Move>,
  turn_off: u8,
) {
  for puzzle in all {
    var journey = Journey(puzzle.start)
    for move in puzzle.solution[..Int(turn_off) % puzzle.par()] + wandering {
      _ = journey.play(move)
      world = journey.world
      for square in [world.castor.square, world.pollux.square] {
        expect world.has_footing(square) and not world.has_star(square)
      }
    }
  }
}
