// The puzzles that a player can choose from.
import ./my_puzzles
import ./rules/made { Made }
import ./rules/puzzle_key
import ./rules/puzzles { Puzzle }
import ./saves/last_opened
import ./saves/scores

const made_story =
  "This one came from a workshop. Its par is its maker's best, so you may be able to beat it."

// An original is one of the twelve, and a made one is in My puzzles.
pub type Choice = original(Int) | made(Made)

// What its score and attempt are saved under.
pub fn Choice.key(self) -> Text {
  match self {
    :original(index) => puzzles.all[index].title
    :made(opened) => puzzle_key.of_made(opened.draft.design)
  }
}

// My puzzles may learn a shorter solution while a made puzzle is open.
pub fn Choice.puzzle(self) -> Puzzle {
  match self {
    :original(index) => puzzles.all[index]
    :made(opened) => as_puzzle(my_puzzles.find(opened.draft.design) else opened)
  }
}

fn as_puzzle(opened: Made) -> Puzzle {
  Puzzle {
    title: opened.draft.title,
    story: made_story,
    start: opened.start,
    solution: opened.draft.solution,
  }
}

// The puzzle that was last opened in any tab, or else the first.
pub fn latest() -> Choice {
  wanted = last_opened.key
  for listed in my_puzzles.listed {
    if puzzle_key.of_made(listed.draft.design) == wanted { return :made(listed) }
  }

  :original(puzzles.all.find_where(it => it.title == wanted) else 0)
}

// The search goes on from this puzzle, and then comes round to any that were skipped.
pub fn next_unsolved(after: Int) -> Int? {
  List
    .filled_by(puzzles.all.size, i => (after + i) % puzzles.all.size)
    .first_where(index => index != after and scores.best(puzzles.all[index].title) is none)
}
