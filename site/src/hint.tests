import test_tabs { BrowserTab, becomes_true, css, wait }
import ./helpers { is_drawn_at, news, open_puzzle, play }

with test_tabs

const thinking = "Looking for a way…"

fn get_hint(tab: BrowserTab) -> Text {
  tab.click("Hint")
  expect becomes_true(5s, () => news(tab) != thinking)
  news(tab)
}

test "a hint marks a square and selects the twin, and lapses with the next move" {
  tab = open_puzzle(1)
  tab.press("x")
  expect get_hint(tab) == "Try moving Pollux right." and is_drawn_at(tab, "hint", 2, 2)
  tab.press("right")
  expect is_drawn_at(tab, "pollux", 2, 2) and tab.count(css("[data-piece=hint]")) == 0
}

test "hints lead a player who has strayed to a reunion" {
  tab = open_puzzle(3)
  play(tab, "ldRD")
  for _ in 0..30 {
    if tab.is_disabled("Hint") { break }
    (_, direction) = get_hint(tab).replace(".", "").cut_last(' ')
    tab.press(direction else "")
  }

  expect news(tab) == "Reunited, with both the same age!"
}

test "a hint says how far to go back when the way is blocked" {
  tab = open_puzzle(9)

  // The star ends up against the edge, too far from the shuttles to slow them.
  play(tab, "DURD")
  expect get_hint(tab) == "No way turned up from here. Undo back to move 1, and ask again."
  for _ in 0..3 { tab.press("z") }
  expect get_hint(tab) == "Try moving Castor right."
}

test "a search that's overtaken by a move or another puzzle says nothing" {
  tab = open_puzzle(12)
  play(tab, "l")
  tab.press("h")
  tab.press("h")
  expect news(tab) == thinking
  tab.click(each("Undo", "Puzzle 1"))
  wait(5s)
  expect news(tab).ends_with("or pick a square beside him.")
}
