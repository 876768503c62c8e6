import test_tabs { open_tab }
import ./helpers { news, play, store_scores, text_of, tip }

with test_tabs

test "another puzzle starts afresh, and is still open after a reload" {
  tab = open_tab("/")
  play(tab, "rr")
  tab.click("Puzzle 3")
  expect tab.is_disabled("Undo")
  tab.reload()
  expect text_of(tab, "main h2") == "Catching Up"
}

test "choosing the puzzle that's open loses no moves" {
  tab = open_tab("/")
  play(tab, "rr")
  tab.click("Puzzle 1")
  expect news(tab) == "Castor aged 4 ticks, and Pollux aged 2."
}

test "one move over par isn't par" {
  tab = open_tab("/")
  store_scores(tab, [("The Twin Paradox", "5"), ("Heavy Lifting", "6")])
  tab.reload()
  expect tip(tab, 1) == "The Twin Paradox: solved"
  expect tip(tab, 2) == "Heavy Lifting: solved at par"
}
