import ./journey { Journey }
import ./puzzles
import ./sketch { sketch }

// The last puzzle takes more effort than a hint is allowed.
test "a search solves each of the earlier puzzles from its start" {
  start = puzzles.all[each(0..puzzles.all.size - 1)].start
  var search = Search(start), journey = Journey(start)
  route = search.advance(10_000) else panic("no route was found")
  for move in route { expect journey.play(move) }
  expect journey.world.is_reunion()
}

test "any route that's found after some wandering is lawful, and ends at its first reunion" (
  wandering: List<Move>,
  choice: u8,
) {
  var journey = Journey(puzzles.all[Int(choice) % puzzles.all.size].start)
  for move in wandering { _ = journey.play(move) }
  if journey.world.is_reunion() { return }

  var search = Search(journey.world)
  route = search.advance(200) else return
  for move in route { expect journey.play(move) }
  expect journey.world.is_reunion()
}

test "a search that's taken in pieces finds the same route" {
  start = puzzles.all[6].start
  var whole = Search(start), pieces = Search(start), route: List<Move>? = none
  for _ in 0..10_000 {
    if route is none { route = pieces.advance(1) }
  }

  expect route is not none and route == whole.advance(10_000)
}

test "a search finds nothing if the twins can't meet, or nothing can part their ages" {
  var search = Search(sketch(each("C.~.P.o", "C..P"), gap: 1))
  expect search.advance(1000) is none
}
