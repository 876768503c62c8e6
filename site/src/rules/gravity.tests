fn rates_along_top_row(stars: [Star]) -> List<Int> {
  List.filled_by(6, x => Int(rate_among(stars, Square(x, 0))))
}

test "a heavier star slows time more, and from further off" {
  corner = Square(0, 0)
  expect rates_along_top_row([]) == [4, 4, 4, 4, 4, 4]
  expect rates_along_top_row([Star { kind: :dwarf, square: corner }]) == [1, 2, 3, 4, 4, 4]
  expect rates_along_top_row([Star { kind: :giant, square: corner }]) == [0, 1, 2, 3, 4, 4]
  expect rates_along_top_row([Star { kind: :neutron, square: corner }]) == [0, 0, 1, 2, 3, 4]
}

test "stars add up, and can stop time between them" {
  stars = [Star { kind: :dwarf, square: Square(0, 0) }, Star { kind: :dwarf, square: Square(2, 0) }]
  expect rates_along_top_row(stars) == [0, 0, 0, 2, 3, 4]
  expect rate_among(stars, Square(1, 1)) == 2
}
