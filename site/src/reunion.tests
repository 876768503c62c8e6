import test_tabs { role, wait }
import ./helpers { open_muted, open_puzzle, play, play_moves, text_of }

with test_tabs

test "a reunion gives the ages, the score and the chart" {
  tab = open_puzzle(1)
  play(tab, "udrrll")
  wait(1s)
  expect tab.is_visible(role(:dialog))
  expect text_of(tab, ".ages") == "Castor is 24 ticks old, and Pollux is 20."
  expect text_of(tab, ".score") == "6 moves. It can be done in 4."
  expect text_of(tab, "dialog figcaption b") == "Castor 24 | Pollux 20"

  tab.click("Play again")
  expect text_of(tab, ".tally") == "Move 0 · par 4 · best 6"
  play(tab, "rrll")
  wait(1s)
  expect text_of(tab, ".score") == "★ 4 moves, which makes par."
  tab.click("See the board")
  expect not tab.is_visible(role(:dialog))
  expect text_of(tab, ".tally") == "Move 4 · par 4 · best 4"
}

test "a key that's pressed once too often doesn't spoil a reunion" {
  tab = open_puzzle(1)
  play(tab, "rrll")
  tab.press("left")
  expect text_of(tab, ".age") == "16 | 12"
}

test "no dialog comes for a wrong gap, or for a reunion that's undone at once" {
  tab = open_puzzle(1)
  play(tab, "rl")
  wait(2s)
  expect not tab.is_visible(role(:dialog)) and text_of(tab, ".tally") == "Move 2 · par 4"
  tab.press("r")
  play(tab, "rrll")
  tab.press("z")
  wait(2s)
  expect not tab.is_visible(role(:dialog))
}

test "the whole game can be played, and comes back to a puzzle that was skipped" {
  set_time_limit(120s)
  tab = open_muted(2)
  for puzzle in puzzles.all[1..] {
    expect text_of(tab, "main h2") == puzzle.title
    play_moves(tab, puzzle.solution)
    wait(1s)
    tab.click("Next puzzle")
  }

  play(tab, "rrll")
  wait(1s)
  expect tab.is_visible("You've solved all 12 puzzles.") and not tab.is_visible("Next puzzle")
}
