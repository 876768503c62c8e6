// The row of puzzles. Any of them can be opened, so a hard one never blocks the rest.
import ./game
import ./rules/puzzles { Puzzle }
import ./saves/scores
import ./workshop/bench

table Standing | label: Str {
  unsolved     | "not solved yet"
  solved       | "solved"
  at_par       | "solved at par"
}

fn standing_in(puzzle: Puzzle) -> Standing {
  best = scores.best(puzzle.title) else return :unsolved
  if best <= puzzle.par() { :at_par } else { :solved }
}

pub view Picker() {
  <nav aria-label="Puzzles">
    for index, puzzle in puzzles.all key index {
      standing = standing_in(puzzle)
      <button
        class="plain {standing.name}"
        aria-label="Puzzle {index + 1}"
        aria-current={if game.source == :original(index) and not bench.is_open { "true" }}
        data-tip="{puzzle.title}: {standing.label}"
        on.click={game.open(index)}
      >
        "{index + 1}"
      </button>
    }
  </nav>
}
