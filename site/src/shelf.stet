// The list that's called "My puzzles". A browser has no lock on its storage, so tabs that saved one
// list at the same moment would undo each other. Each link is therefore saved under a key of its
// own, and the list is worked out from those.
import json { Json }
import storage
import ./rules/collection
import ./rules/design { Design }
import ./rules/link
import ./rules/made { Made }
import ./saves/storage_keys { link_prefix }

// `codes` is the list as earlier versions saved it, which comes first. `overflow` has the links
// that the browser refused a key, since a slot holds what it can't save, and tells the player.
data Shelf is Json { codes: List<Text> = [], overflow: Map<Text, Int> = Map() }

live saved = storage.slot(storage_keys.other_links, Shelf {})

var places = read_places()
live other_tabs = storage.watch(link_prefix, on.outside_change: @places = read_places())

live arrivals = (
  @places.map((code, place) => (place, code))
    + @saved.value.overflow.map((code, place) => (place, code))
).sorted()

// Each code is checked again as it's read, so a bad one costs no other.
pub live listed =
  collection.gather((@saved.value.codes + @arrivals.map(it => it.1)).filter_map(opened))

fn opened(code: Str) -> Made? {
  some(link.open(code)) catch _ { none }
}

fn read_places() -> Map<Text, Int> {
  var found = Map<Text, Int>()
  for key in Storage.keys(:local) {
    code = key.strip_prefix(link_prefix) else continue

    // A damaged place only moves its puzzle forward.
    found[code] = read_place(key) else 0
  }

  found
}

fn read_place(key: Str) -> u32? { u32.of(try Storage.get(:local, key)?.to_int()) }

pub fn find(design: Design) -> Made? { @listed[try collection.position(@listed, design)] }

pub fn add(puzzle: Made) {
  code = link.write(puzzle)
  @places = read_places()
  if @places.has(code) { return }

  place = (@arrivals.last()?.0 else 0) + 1
  if Storage.set(:local, link_prefix + code, "{place}") {
    @places[code] = place
  } else {
    @saved.change(it => _ = it.overflow.get_or_insert(code, place))
  }
}

fn is_link_to(design: Design, code: Str) -> Bool { opened(code)?.draft.design == design }

pub fn remove(design: Design) {
  @saved.change(it => {
    it.codes.retain(code => not is_link_to(design, code))
    it.overflow.retain((code, _) => not is_link_to(design, code))
  })

  for code, _ in read_places() {
    if is_link_to(design, code) { _ = Storage.set(:local, link_prefix + code, none) }
  }

  @places = read_places()
}
