import ./journey { Journey }
import ./puzzles
import ./sketch { sketch }

// The last puzzle takes more effort than a hint is allowed.
test "a search solves each of the earlier puzzles from its start" {
  start = puzzles.all[each(0..puzzles.all.size - 1)].start
  var search = Search(start), journey = Journey(start)
  route = search.advance(10_000) else panic("no route was found")
  for move in route { expect journey.play(move) }
  expect journey.world.is_reunion()
}

test "a search finds nothing if the twins can't meet, or nothing can part their ages" {
  var search = Search(sketch(each("C.~.P.o", "C..P"), gap: 1))
  expect search.advance(1000) is none
}
