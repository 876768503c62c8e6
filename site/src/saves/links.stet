// The codes of the links in My puzzles. A browser has no lock on its storage, so tabs that saved
// one list at the same moment would undo each other. Each link is therefore saved under a key of
// its own, with its place in the list, which links may share.
import json { Json }
import storage
import ./storage_keys { link_prefix }

// Each link that has a key of its own, with its place.
var keyed = read_keyed()
live other_tabs = storage.watch(link_prefix, on.outside_change: @keyed = read_keyed())

// The links that have none, which most browsers never have. `refused` has those that storage had no
// room for, since a slot holds what it can't save, and tells the player.
data OtherLinks { legacy_list: List<Text> = [], refused: Map<Text, Int> = Map() }
OtherLinks is Json { legacy_list as "codes", refused as "overflow" }

live others = storage.slot(storage_keys.other_links, OtherLinks {})

live by_place = (
  @keyed.map((code, place) => (place, code))
    + @others.value.refused.map((code, place) => (place, code))
).sorted()

// Every link, oldest first. None has been checked.
pub live codes = @others.value.legacy_list + @by_place.map(it => it.1)

fn read_keyed() -> Map<Text, Int> {
  var found = Map<Text, Int>()
  for key in Storage.keys(:local) {
    code = key.strip_prefix(link_prefix) else continue

    // A damaged place only moves its puzzle forward.
    found[code] = read_place(key) else 0
  }

  found
}

fn read_place(key: Str) -> u32? { u32.of(try Storage.get(:local, key)?.to_int()) }

pub fn add(code: Str) {
  @keyed = read_keyed()
  if @keyed.has(code) { return }

  place = (@by_place.last()?.0 else 0) + 1
  if Storage.set(:local, link_prefix + code, "{place}") {
    @keyed[code] = place
  } else {
    @others.change(it => _ = it.refused.get_or_insert(code, place))
  }
}

pub fn remove_where(is_unwanted: pure fn(Str) -> Bool) {
  @others.change(it => {
    it.legacy_list.retain(code => not is_unwanted(code))
    it.refused.retain((code, _) => not is_unwanted(code))
  })

  for code, _ in read_keyed() {
    if is_unwanted(code) { _ = Storage.set(:local, link_prefix + code, none) }
  }

  @keyed = read_keyed()
}
