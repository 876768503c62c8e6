test "a gate is shut and then open, and starts again" {
  gate = Gate { square: Square(0, 0), shut_for: 3, open_for: 2 }
  gates = List.filled_by(7, clock => Gate { ..gate, clock })
  expect gates.map(it => it.is_open()) == [false, false, false, true, true, false, false]
  expect gates.map(it => Int(it.ticks_to_change())) == [3, 2, 1, 2, 1, 3, 2]
}

test "a shuttle goes to the end of its track and back" {
  shuttle = Shuttle { dock: Square(1, 5), heading: :up, reach: 2, pace: 6 }
  shuttles = [0, 5, 6, 13, 18, 24].map(clock => Shuttle { ..shuttle, clock })
  expect shuttle.track() == [Square(1, 5), Square(1, 4), Square(1, 3)]
  expect shuttles.map(it => it.square().y) == [5, 5, 4, 3, 4, 5]
  expect shuttles.map(it => it.is_outbound()) == [true, true, true, false, false, true]
  expect shuttles.map(it => Int(it.ticks_to_advance())) == [6, 1, 6, 5, 6, 6]
}

test "a tree ripens on the tick, and stays ripe" {
  trees = [9, 10, 99].map(clock => Tree { square: Square(0, 0), ripe_at: 10, clock })
  expect trees.map(it => it.is_ripe()) == [false, true, true]
  expect trees.map(it => Int(it.ticks_to_ripen())) == [1, 0, 0]
}
