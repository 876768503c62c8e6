// What's remembered from one visit to the next. Puzzles are known by their titles.
import json { Json }

pub data Progress { fewest_moves: Map<Text, Int> = Map(), last_opened: Text = "" }
pub Progress is Json

pub fn Progress.record(edit self, title: Str, move_count: Int) {
  claim @fewest_moves.get(title) is some(best) and best <= move_count

  // No score is ever lost or made worse.
  claim every other, before in old @fewest_moves {
    @fewest_moves.get(other) is some(after) and after <= before
  }

  @fewest_moves[title] = min(move_count, @fewest_moves.get(title) else move_count)
}
