// What's remembered from one visit to the next. Puzzles are known by their titles.
import json { Json }

// Other files can't write `fewest_moves`. They can only call `record`, or replace the whole value.
pub type Progress { pub readonly fewest_moves: Map<Text, Int> = Map(), pub last_opened: Text = "" }
pub Progress is Json

pub fn Progress.new() -> Progress { Progress {} }

pub fn Progress.record(edit self, title: Str, move_count: Int) {
  claim @fewest_moves.get(title) is some(best) and best <= move_count

  // No score is ever lost or made worse.
  claim every other, before in old @fewest_moves {
    @fewest_moves.get(other) is some(after) and after <= before
  }

  // Nor is one ever better than what was played, or given for another puzzle.
  claim @fewest_moves.get(title) == some(move_count)
    or @fewest_moves.get(title) == (old @fewest_moves).get(title)
  claim every other: Text {
    other == title or @fewest_moves.get(other) == (old @fewest_moves).get(other)
  }

  claim @last_opened == old @last_opened

  @fewest_moves[title] = min(move_count, @fewest_moves.get(title) else move_count)
}
