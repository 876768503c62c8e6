// A design with its title and its maker's solution. Nothing here is vouched for until it's a Made.
import bytes { Bytes }
import json { Json }
import unicode
import ./design { Design }
import ./moves { Move }

pub const longest_title = 40
pub const longest_solution = 200

// `solution` is empty until the maker has solved this very design.
pub data Draft { title: Text, design: Design, solution: List<Move> = [] }
pub Draft is Bytes, Json

pub fn Draft.blank() -> Draft { Draft { title: "Untitled", design: Design.blank() } }

pub fn is_title(text: Str) -> Bool {
  1 <= text.char_count() <= longest_title and unicode.trim(text) == text
}

pub fn Draft.is_within_limits(self) -> Bool {
  is_title(@title) and @design.is_within_limits() and @solution.size <= longest_solution
}
