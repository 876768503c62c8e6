// The moves of each puzzle's unfinished attempt. They're kept apart from the scores, so that a save
// at every move can't put those at risk.
import storage
import ../rules/moves { Move }
import ./storage_keys

// This goes up whenever another tab saves an attempt, so that a task can restart on it.
pub var outside_changes = 0

live saved = storage.slot(
  storage_keys.attempts,
  Map<Text, List<Move>>(),
  on.outside_change: @outside_changes += 1,
)

pub fn route(key: Str) -> List<Move> { @saved.value.get(key) else [] }

pub fn save(key: Str, played: [Move]) { @saved.change(it => it[key] = played) }

pub fn forget(key: Str) { @saved.change(it => _ = it.swap_remove(key)) }
