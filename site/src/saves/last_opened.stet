// The puzzle that a new tab shows. It's kept apart from the scores, since a link saves it as it
// loads, which mustn't undo a score that another tab is saving just then.
import storage
import ./scores
import ./storage_keys

live saved = storage.slot(storage_keys.last_opened, "")

pub live key = @saved.found else scores.legacy_last_opened

pub fn set(opened: Str) { @saved.set(opened) }
