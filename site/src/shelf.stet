// The list that's called "My puzzles".
import json { Json }
import storage
import ./rules/collection
import ./rules/design { Design }
import ./rules/link
import ./rules/made { Made }

// Each is saved as its link's code and checked again as it's read, so a bad one costs no other.
data Shelf is Json { codes: List<Text> = [] }

live saved = storage.slot("twins-out-of-step-made", Shelf {})

pub live listed = read_all(@saved.value)

fn read_all(shelf: Shelf) -> List<Made> {
  shelf.codes.filter_map(code => some(link.open(code)) catch _ { none })
}

pub fn find(design: Design) -> Made? { @listed[try collection.position(@listed, design)] }

pub fn add(puzzle: Made) {
  @saved.change(shelf => {
    var puzzles = read_all(shelf)
    collection.add(edit puzzles, puzzle)
    shelf.codes = puzzles.map(link.write)
  })
}

pub fn remove(design: Design) {
  @saved.change(shelf => {
    shelf.codes = read_all(shelf).filter(it => it.draft.design != design).map(link.write)
  })
}
