// Going to a puzzle, or to the workshop.
import ./choice { Choice }
import ./game
import ./my_puzzles
import ./rules/made { Made }
import ./saves/last_opened
import ./workshop/bench

// Whether the page shows the workshop in place of a game. A trial is a game in the workshop.
pub live is_building = bench.is_open and not game.is_trial

pub fn is_showing(index: Int) -> Bool {
  game.source == :chosen(:original(index)) and not bench.is_open
}

pub fn open_original(index: Int) {
  if not is_showing(index) { open(:original(index)) }
}

pub fn open_made(puzzle: Made) { open(:made(puzzle)) }

fn open(wanted: Choice) {
  bench.set_open(false)
  game.begin(:chosen(wanted))
  last_opened.set(wanted.key())
}

// Going back to a chosen puzzle, which stays out of sight, is what ends a trial.
pub fn open_workshop() {
  bench.set_open(true)
  game.begin(:chosen(choice.latest()))
}

// It may have been removed in another tab.
task leave_removed_puzzle {
  run while not bench.is_open
    and game.source is :chosen(:made(opened))
    and my_puzzles.find(opened.draft.design) is none

  open_original(0)
}
