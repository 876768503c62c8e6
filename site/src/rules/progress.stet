// The best scores, by the keys of puzzle_key.stet.
import json { Json }

// Other files can only change a score by `record` or `forget`, or by replacing the whole value.
// `legacy_last_opened` is carried along, since a save from an earlier version may have no other.
pub type Progress {
  pub readonly fewest_moves: Map<Text, Int> = Map(),
  pub readonly legacy_last_opened: Text = "",
}
  claim every _, best in @fewest_moves { best >= 1 }

pub Progress is Json { legacy_last_opened as "last_opened" }

pub fn Progress.new() -> Progress { Progress {} }

pub fn Progress.record(edit self, key: Str, move_count: Int) {
  require move_count >= 1

  claim @fewest_moves.get(key) is some(best) and best <= move_count

  // No score is ever lost or made worse.
  claim every other, before in old @fewest_moves {
    @fewest_moves.get(other) is some(after) and after <= before
  }

  // Nor is one ever better than what was played, or given for another puzzle.
  claim @fewest_moves.get(key) == some(move_count)
    or @fewest_moves.get(key) == (old @fewest_moves).get(key)
  claim every other: Text {
    other == key or @fewest_moves.get(other) == (old @fewest_moves).get(other)
  }

  claim @legacy_last_opened == old @legacy_last_opened

  @fewest_moves[key] = min(move_count, @fewest_moves.get(key) else move_count)
}

pub fn Progress.forget(edit self, key: Str) {
  claim not @fewest_moves.has(key)
  claim every other: Text {
    other == key or @fewest_moves.get(other) == (old @fewest_moves).get(other)
  }

  _ = @fewest_moves.swap_remove(key)
}
