import ./gravity { full_rate }
import ./journey { Journey }
import ./laws

expect Set.of(all.map(puzzle => puzzle.title)).size == all.size

test "each puzzle's solution ends in a reunion, and has none before that" {
  puzzle = all[each(0..all.size)]
  var journey = Journey(puzzle.start)
  for move in puzzle.solution { expect journey.play(move) }
  expect journey.world.is_reunion()
}

test "gates and trees stand on the deck, clear of the stars" {
  world = all[each(0..all.size)].start
  for square in world.gates.map(gate => gate.square) + world.trees.map(tree => tree.square) {
    expect world.decks.has(square) and not world.has_star(square)
  }
}

test "each puzzle starts with its twins on the deck, and its stars alone" {
  world = all[each(0..all.size)].start
  expect world.decks.has(world.castor.square) and world.decks.has(world.pollux.square)
  claim laws.stars_stand_alone(world)
}

// Otherwise a shuttle could carry a twin into a star, a gate or another shuttle, or skip a stop.
test "each shuttle has empty space to itself, and goes one square at a time" {
  world = all[each(0..all.size)].start
  tracks = world.shuttles.flat_map(shuttle => shuttle.track())
  expect Set.of(tracks).size == tracks.size
  expect not tracks.any(square => world.decks.has(square))
  expect world.shuttles.all(shuttle => shuttle.pace >= full_rate)
}

test "wandering off a solution never puts a twin in a star or in space" (
  wandering: List<Move>,
  turn_off: u8,
) {
  for puzzle in all {
    var journey = Journey(puzzle.start)
    for move in puzzle.solution[..Int(turn_off) % puzzle.par()] + wandering {
      _ = journey.play(move)
      world = journey.world
      for square in [world.castor.square, world.pollux.square] {
        expect world.has_footing(square) and not world.has_star(square)
      }
    }
  }
}
