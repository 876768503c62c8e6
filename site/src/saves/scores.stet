// Each puzzle's best score.
import json
import storage
import ../rules/progress { Progress }
import ./storage_keys

live saved = storage.slot(storage_keys.scores, Progress(), from_text: read_saved)

pub live legacy_last_opened = @saved.value.legacy_last_opened

pub fn best(key: Str) -> Int? { @saved.value.fewest_moves.get(key) }

pub fn record(key: Str, move_count: Int) { @saved.change(it => it.record(key, move_count)) }

pub fn forget(key: Str) { @saved.change(it => it.forget(key)) }

// A JSON object, whose values may be anything.
type Members = Map<Text, json.RawJson>

// A damaged score is left out, since it would make the whole save unreadable.
fn read_saved(text: Str) -> Progress? {
  var members = try json.try_decode<Members>(text)
  if edit members.get("fewest_moves") is some(member) {
    var scores = try json.try_decode<Members>(member.text())
    scores.retain((_, score) => json.try_decode<Int>(score.text()) is some(best) and best >= 1)
    member = json.encode_raw(scores)
  }

  json.try_decode<Progress>(json.encode(members))
}
