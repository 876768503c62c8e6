import ./sketch { sketch }

test "a picture places the decks, the twins and the stars" {
  world = sketch("C~o\n*PO")
  expect (world.castor.square, world.pollux.square) == (Square(0, 0), Square(1, 1))
  expect world.stars.map(star => (star.kind, star.square))
    == [(:dwarf, Square(2, 0)), (:neutron, Square(0, 1)), (:giant, Square(2, 1))]
  expect world.decks.squares().size == 5 and not world.has_footing(Square(1, 0))
}

test "a reunion needs one square and the exact gap" {
  expect sketch("B.", gap: 3, ages: (10, 7)).is_reunion()
  expect sketch("B.", gap: -3, ages: (7, 10)).is_reunion()
  expect not sketch("CP", gap: 3, ages: (10, 7)).is_reunion()
  expect not sketch("B.", gap: 3, ages: (10, each(6, 8))).is_reunion()
}

test "the right gap the wrong way round is no reunion" {
  expect not sketch("B.", gap: 3, ages: (7, 10)).is_reunion()
}
