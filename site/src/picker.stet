// The row of puzzles. Any of them can be opened, so a hard one never blocks the rest.
import ./navigation
import ./rules/puzzles { Puzzle }
import ./saves/scores

table Standing | label: Str {
  unsolved     | "not solved yet"
  solved       | "solved"
  at_par       | "solved at par"
}

fn standing_in(puzzle: Puzzle) -> Standing {
  best = scores.best(puzzle.title) else return :unsolved
  if best <= puzzle.par() { :at_par } else { :solved }
}

pub view Picker() {
  <nav aria-label="Puzzles">
    for index, puzzle in puzzles.all key index {
      standing = standing_in(puzzle)
      <button
        class="plain {standing.name}"
        aria-label="Puzzle {index + 1}"
        aria-current={if navigation.is_showing(index) { "true" }}
        data-tip="{puzzle.title}: {standing.label}"
        on.click={navigation.open_original(index)}
      >
        "{index + 1}"
      </button>
    }
  </nav>
}
