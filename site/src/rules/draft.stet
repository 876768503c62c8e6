// A design with its title and its maker's solution. Nothing here is vouched for until it's a Made.
import bytes { Bytes }
import json { Json }
import unicode
import ./design { Design }
import ./edits { Edit }
import ./moves { Move }

pub const longest_title = 40
pub const longest_solution = 200

// `solution` is empty until the maker has solved this very design.
pub data Draft { title: Text, design: Design, solution: List<Move> = [] }
pub Draft is Bytes, Json

pub fn Draft.blank() -> Draft { Draft { title: "Untitled", design: Design.blank() } }

pub fn is_title(text: Str) -> Bool {
  1 <= text.char_count() <= longest_title and unicode.trim(text) == text
}

pub fn Draft.is_within_limits(self) -> Bool {
  is_title(@title) and @design.is_within_limits() and @solution.size <= longest_solution
}

// Finding a solution isn't an edit. Withdrawing one is, as when the draft is replaced by its copy.
pub fn Draft.was_edited_since(self, earlier: Draft) -> Bool {
  @title != earlier.title
    or @design != earlier.design
    or (@solution.is_empty() and not earlier.solution.is_empty())
}

// Returns false if the edit would pass a limit, as a seventh star does.
pub fn Draft.apply(edit self, change: Edit) -> Bool {
  claim @solution == (if @design == old @design { old @solution } else { [] })
  claim @title == old @title
  claim @was_edited_since(old self) == (self != old self)
  claim if result { @design.is_within_limits() } else { identical(self, old self) }

  next = edits.edited(@design, change)
  if not next.is_within_limits() { return false }
  if next != @design { @solution = [] }
  @design = next
  true
}

// Keeps a route that solved `solved`, if that's still the design and the route is the best so far.
pub fn Draft.keep_solution(edit self, solved: Design, route: [Move]) {
  claim identical(self, Draft { ..old self, solution: @solution })
  claim @solution == old @solution or (solved == @design and @solution == route)
  claim not @was_edited_since(old self)
  claim if old @solution.size > 0 { 0 < @solution.size <= old @solution.size }
  claim if solved == @design and 1 <= route.size <= 200 { 1 <= @solution.size <= route.size }

  is_best = @solution.is_empty() or route.size < @solution.size
  if solved == @design and 1 <= route.size <= longest_solution and is_best { @solution = route }
}
