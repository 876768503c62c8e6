import test_tabs
import ../helpers { open_muted, open_puzzle, play, store, text_of }

with test_tabs

test "a reload shows the puzzle that was last opened in any tab, and this tab's keeps its moves" {
  first = open_muted(3)
  _ = open_puzzle(5)
  play(first, "RL")
  first.reload()
  expect text_of(first, "main h2") == "The Stopped Clock"
  expect text_of(first, ".tally").starts_with("Move 0 ·")
  first.click("Puzzle 3")
  expect text_of(first, ".tally, .age") == "Move 2 · par 8 | 17 | 6"
}

test "a save that makes no sense opens the first puzzle" {
  tab = open_puzzle(2)
  store(tab, :scores, each("nonsense", `{"last_opened":"Gone"}`))
  store(tab, :last_opened, each(none, some("nonsense"), some(`"Gone"`)))
  tab.reload()
  expect text_of(tab, "main h2") == "The Twin Paradox"
}
