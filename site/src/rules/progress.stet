// What's remembered from one visit to the next. The twelve are known by their titles, and a made
// puzzle by `collection.key`.
import json { Json }

// Other files can't write `fewest_moves`. They can only call `record`, or replace the whole value.
// `last_opened` is only read, from the saves of earlier versions.
pub type Progress {
  pub readonly fewest_moves: Map<Text, Int> = Map(),
  pub readonly last_opened: Text = "",
}
  claim every _, best in @fewest_moves { best >= 1 }

pub Progress is Json

pub fn Progress.new() -> Progress { Progress {} }

// A JSON object, whose values may be anything.
type Members = Map<Text, json.RawJson>

// A damaged score is left out, since it would make the whole save unreadable.
pub fn read_saved(text: Str) -> Progress? {
  var saved = try json.try_decode<Members>(text)
  if edit saved.get("fewest_moves") is some(member) {
    var scores = try json.try_decode<Members>(member.text())
    scores.retain((_, score) => json.try_decode<Int>(score.text()) is some(best) and best >= 1)
    member = json.encode_raw(scores)
  }

  json.try_decode<Progress>(json.encode(saved))
}

pub fn Progress.record(edit self, key: Str, move_count: Int) {
  require move_count >= 1

  claim @fewest_moves.get(key) is some(best) and best <= move_count

  // No score is ever lost or made worse.
  claim every other, before in old @fewest_moves {
    @fewest_moves.get(other) is some(after) and after <= before
  }

  // Nor is one ever better than what was played, or given for another puzzle.
  claim @fewest_moves.get(key) == some(move_count)
    or @fewest_moves.get(key) == (old @fewest_moves).get(key)
  claim every other: Text {
    other == key or @fewest_moves.get(other) == (old @fewest_moves).get(other)
  }

  claim @last_opened == old @last_opened

  @fewest_moves[key] = min(move_count, @fewest_moves.get(key) else move_count)
}

pub fn Progress.forget(edit self, key: Str) {
  claim not @fewest_moves.has(key)
  claim every other: Text {
    other == key or @fewest_moves.get(other) == (old @fewest_moves).get(other)
  }

  _ = @fewest_moves.swap_remove(key)
}
