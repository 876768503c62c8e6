// How the links that a player has opened make the list in My puzzles, oldest first.
import ./design { Design }
import ./made { Made }

// Puzzles that differ only in title or solution are the same puzzle.
pub fn position(listed: [Made], design: Design) -> Size? {
  listed.find_where(it => it.draft.design == design)
}

pub fn add(edit listed: List<Made>, puzzle: Made) {
  spec known = position(old listed, puzzle.draft.design)
  claim if known is none { listed == old listed + [puzzle] }

  // A puzzle is listed once, with its first title and the shorter solution.
  claim if known is some(i) {
    listed.size == old listed.size
      and listed[i].draft.design == puzzle.draft.design
      and listed[i].draft.title == (old listed)[i].draft.title
      and listed[i].par() == min(puzzle.par(), (old listed)[i].par())
      and (every j, other in old listed { j == i or listed[j] == other })
  }

  if position(listed, puzzle.draft.design) is some(i) {
    if puzzle.par() < listed[i].par() { listed[i] = puzzle.titled_as(listed[i]) }
  } else {
    listed.push(puzzle)
  }
}

// The list that comes of opening these links in turn.
pub fn gather(opened: [Made]) -> List<Made> {
  // None is lost, none is made up, and none is listed twice.
  claim every it in opened {
    any row in result {
      row.draft.design == it.draft.design and row.par() <= it.par()
    }
  }

  claim every row in result {
    any it in opened { row.draft.design == it.draft.design }
  }

  claim every i in 0..result.size {
    every j in 0..i { result[j].draft.design != result[i].draft.design }
  }

  var listed = List<Made>()
  for puzzle in opened { add(edit listed, puzzle) }
  listed
}
