expect Direction.all.map(direction => Square(5, 5).toward(direction))
  == [Square(5, 4), Square(6, 5), Square(5, 6), Square(4, 5)]

expect Square(1, 4).steps_to(Square(3, 1)) == 5

test "there's no deck in a hole, past a short row or off the map" {
  decks = Decks { rows: [[true, false, true], [true]] }
  expect decks.squares() == [Square(0, 0), Square(2, 0), Square(0, 1)]
  expect (decks.width(), decks.height()) == (3, 2)
  expect decks.has(Square(2, 0))
  expect not decks.has(each(Square(1, 0), Square(1, 1), Square(-1, 0), Square(0, -1), Square(0, 2)))
}
