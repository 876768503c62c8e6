// Where the puzzle in play comes from, which decides what's kept of the player's moves.
import ./choice { Choice }
import ./rules/design { Design }
import ./rules/moves { Move }
import ./rules/puzzles { Puzzle }
import ./rules/world { World }
import ./saves/attempts
import ./saves/scores
import ./workshop/bench

const trial_story = "This is a trial of your draft, with no hints or scores."

// A trial is the maker's play of his draft, from this start.
pub type Source = chosen(Choice) | trial(World)

pub fn Source.puzzle(self) -> Puzzle {
  match self {
    :chosen(it) => it.puzzle()
    :trial(start) => Puzzle { title: bench.current.title, story: trial_story, start, solution: [] }
  }
}

pub fn Source.saved_route(self) -> List<Move> {
  match self {
    :chosen(it) => attempts.route(it.key())
    :trial(_) => []
  }
}

pub fn Source.save_route(self, route: [Move]) {
  match self {
    :chosen(it) => attempts.save(it.key(), route)
    :trial(_) => {}
  }
}

// A solution earns a score, or in a trial the right to share the draft.
pub fn Source.record_solution(self, route: [Move]) {
  match self {
    :chosen(it) => scores.record(it.key(), route.size)
    :trial(start) => bench.keep_solution(Design.copy_of(start), route)
  }
}
