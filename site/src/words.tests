import ./rules/grid { Square }
import ./rules/machines { Shuttle }
import ./rules/sketch { route, sketch }

test "twins who are both carried out into space are told to go back" {
  shuttle = Shuttle { dock: Square(1, 0), heading: :right, reach: 2, pace: 8 }
  var journey = Journey(sketch("B~~~.", gap: 1, shuttles: [shuttle]))
  for move in route("Rr") { expect journey.play(move) }
  expect news(journey, :castor) == "Neither twin can move, so undo or start over."
}

expect score(5, 4) == "5 moves. It can be done in 4."
