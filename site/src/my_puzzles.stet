// My puzzles, which lists each puzzle that came by a link.
import ./rules/design { Design }
import ./rules/link
import ./rules/made { Made }
import ./rules/my_puzzles as rules
import ./rules/puzzle_key
import ./saves/attempts
import ./saves/links
import ./saves/scores

// Each code is checked again as it's read, so a bad one costs no other.
pub live listed = rules.gather(links.codes.filter_map(opened))

fn opened(code: Str) -> Made? {
  some(link.open(code)) catch _ { none }
}

pub fn find(design: Design) -> Made? { @listed[try rules.position(@listed, design)] }

pub fn add(puzzle: Made) { links.add(link.write(puzzle)) }

// Its score and its attempt go with it, and so does every link to it.
pub fn remove(unwanted: Made) {
  design = unwanted.draft.design
  key = puzzle_key.of_made(design)
  scores.forget(key)
  attempts.forget(key)
  links.remove_where(code => opened(code)?.draft.design == design)
}
