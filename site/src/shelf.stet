// The list that's called "My puzzles".
import storage
import ./rules/collection
import ./rules/design { Design }
import ./rules/link
import ./rules/made { Made }

// Each is saved as its link's code and checked again as it's read, so a bad one costs no other.
live codes = storage.slot("twins-out-of-step-made", List<Text>())

pub live listed = read_all(@codes.value)

fn read_all(saved: [Text]) -> List<Made> {
  saved.filter_map(code => some(link.open(code)) catch _ { none })
}

pub fn find(design: Design) -> Made? { @listed[try collection.position(@listed, design)] }

pub fn add(puzzle: Made) {
  @codes.change(saved => {
    var puzzles = read_all(saved)
    collection.add(edit puzzles, puzzle)
    saved = puzzles.map(link.write)
  })
}

pub fn remove(design: Design) {
  @codes.change(saved => {
    saved = read_all(saved).filter(it => it.draft.design != design).map(link.write)
  })
}
