import ./sketch { route, sketch }

test "a journey records both ages after each move, and which moves were pushes" {
  var journey = Journey(sketch("PC.o..", gap: 9, ages: (5, 1)))
  for move in route("RR") { expect journey.play(move) }
  expect journey.lives.map(ages => (Int(ages.castor), Int(ages.pollux))) == [(5, 1), (7, 5), (9, 9)]
  expect journey.steps.map(step => step.is_push) == [false, true]
}

test "a journey goes on past a meeting with the wrong gap, and ends at a reunion" {
  var journey = Journey(sketch("CP..O", gap: 1))
  for move in route("lrl") { expect journey.play(move) }
  expect journey.world.is_reunion()
  expect not journey.play(Move { who: :castor, direction: :right })
}
