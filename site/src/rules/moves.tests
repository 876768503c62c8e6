import ./sketch { sketch }

const castor_right = Move { who: :castor, direction: :right }
const pollux_left = Move { who: :pollux, direction: :left }
const pollux_right = Move { who: :pollux, direction: :right }

fn played(start: World, moves: [Move]) -> World {
  var world = start
  for move in moves { world = play(world, move) else panic("the move was refused") }
  world
}

test "a step ages both twins, and the one who stepped by the square that he reached" {
  world = played(sketch("P.C..O"), [castor_right])
  expect world.castor == Twin { square: Square(3, 0), clock: 2 }
  expect world.pollux == Twin { square: Square(0, 0), clock: 4 }
}

test "a push moves the star before any time passes" {
  world = played(sketch("Co..P"), [castor_right])
  expect world.stars == [Star { kind: :dwarf, square: Square(2, 0), clock: 1 }]
  expect world.castor == Twin { square: Square(1, 0), clock: 2 }
  expect world.pollux.clock == 3
}

test "a star only slides onto bare deck" {
  expect refusal(sketch(each("PCo", "PCo~", "PCoo.", ".CoP")), castor_right) == :star_blocked

  gate = Gate { square: Square(3, 0), shut_for: 1, open_for: 9, clock: 1 }
  expect refusal(sketch("PCo.", gates: [gate]), castor_right) == :star_blocked
  tree = Tree { square: Square(3, 0), ripe_at: 1 }
  expect refusal(sketch("PCo.", trees: [tree]), castor_right) == :star_blocked
  shuttle = Shuttle { dock: Square(3, 0), heading: :right, reach: 1, pace: 4 }
  expect refusal(sketch("PCo~~", shuttles: [shuttle]), castor_right) == :star_blocked
}

test "a twin can enter a gate only while it's open, but can always leave" {
  start = sketch("PC..\n....", gates: [Gate { square: Square(2, 0), shut_for: 4, open_for: 4 }])
  expect refusal(start, castor_right) == :gate_shut

  inside = played(start, [pollux_right, castor_right])
  expect not inside.gates[0].is_open()
  expect refusal(inside, castor_right) is none
}

test "a shuttle carries its rider, who ages by the square that he's carried from" {
  shuttle = Shuttle { dock: Square(2, 0), heading: :right, reach: 1, pace: 4, clock: 1 }
  world = played(sketch("PC~~.O", shuttles: [shuttle]), [castor_right])
  expect world.castor == Twin { square: Square(3, 0), clock: 3 }
  expect world.shuttles[0].clock == 4
  expect refusal(played(world, [pollux_right]), pollux_right) == :empty_space
}

test "only a twin who has eaten ripe fruit can push a neutron star" {
  start = sketch("P.C....*.", trees: [Tree { square: Square(2, 0), ripe_at: 4 }])
  walk = [castor_right; 4]
  expect refusal(played(start, walk), castor_right) == :too_heavy

  fed = played(start, [pollux_right])
  expect fed.castor.is_strong and not fed.pollux.is_strong
  expect refusal(played(fed, walk), castor_right) is none
}

test "fruit that isn't ripe gives no strength" {
  start = sketch("P.C", trees: [Tree { square: Square(2, 0), ripe_at: 9 }])
  expect not played(start, [pollux_right, pollux_left]).castor.is_strong
}
