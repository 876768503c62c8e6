import ./edits { Tool }
import ./examples { corridor, largest }
import ./grid { Square }
import ./sketch { route }

test "a seventh star or machine is refused, but one can take another's place" {
  var draft = largest()
  expect not draft.apply(:use(each(Tool.giant, :gate, :shuttle, :tree), Square(5, 0)))
  expect draft == largest()
  expect draft.apply(:use(:giant, Square(0, 7))) and draft.apply(:use(:tree, Square(1, 3)))
}

test "an edit withdraws the solution, unless it changes nothing" {
  var draft = corridor()
  expect draft.apply(:use(:deck, Square(1, 0))) and draft.apply(:gap(1)) and draft == corridor()
  expect draft.apply(:gap(2)) and draft.apply(:gap(1)) and draft == corridor("")
}

test "the shortest solution of up to 200 moves is kept, and only for its own design" {
  var draft = corridor("")
  for (offered, kept) in [(201, 0), (200, 200), (6, 6), (8, 6), (0, 6), (4, 4)] {
    draft.keep_solution(corridor().design, route("r".repeat(offered)))
    expect draft.solution.size == kept
  }

  draft.keep_solution(corridor(gap: 2).design, route("r"))
  expect draft.solution.size == 4
}
