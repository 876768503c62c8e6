// What a puzzle's score and attempt are saved under. For one of the twelve, that's its title.
import ./design { Design }
import ./link
import ./puzzles

// A made puzzle's key spells out the whole design.
pub fn of_made(design: Design) -> Text { "#{link.design_code(design)}" }

pub proof fn each_puzzle_has_a_key_of_its_own(a: Design, b: Design) {
  claim if of_made(a) == of_made(b) { a == b }
  claim every original in puzzles.all { of_made(a) != original.title }

  link.no_two_designs_share_a_code(a, b)
}
