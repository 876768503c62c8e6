import test_tabs { css, open_tab, wait }
import ../helpers {
  all_but_the_draft, new_draft, news, open_muted, open_with, place, play, set, store_draft, text_of,
}
import ../rules/examples { corridor }

with test_tabs

test "a trial has no hints, and touches no score or attempt" {
  tab = open_muted(1)
  play(tab, "u")
  before = all_but_the_draft(tab)
  tab.click("Workshop")
  new_draft(tab, "Copy of The Twin Paradox")
  tab.click("Try it")
  tab.press("h")
  wait(1s)
  expect not tab.is_visible("Hint") and news(tab).starts_with("Move Castor")
  play(tab, "rr")

  // Nor does a move in another tab disturb it.
  other = open_tab("/")
  play(other, "d")
  other.press("z")
  play(tab, "ll")
  expect text_of(tab, ".tally") == "Move 4" and all_but_the_draft(tab) == before
  tab.click("Puzzle 1")
  expect text_of(tab, ".tally") == "Move 1 · par 4"
}

test "a trial is left without a question, and its moves aren't kept" {
  tab = open_with(corridor(""))
  tab.click("Try it")
  play(tab, "rr")
  expect text_of(tab, ".age") == "8 | 7"
  tab.click("Keep building")
  expect text_of(tab, ".tally") == "Workshop" and not tab.is_visible(css("dialog"))
  tab.click("Try it")
  play(tab, "rr")
  expect text_of(tab, ".tally, .age") == "Move 2 | 8 | 7"
  tab.reload()
  expect text_of(tab, ".tally") == "Workshop"
  tab.click("Try it")
  expect text_of(tab, ".tally") == "Move 0" and tab.is_disabled("Undo")
}

test "a trial ends if another tab changes the draft" {
  tab = open_with(corridor(""))
  tab.click("Try it")
  store_draft(tab, corridor("", gap: 2))
  expect text_of(tab, ".tally") == "Workshop"
}

test "an unsound draft can't be tried" {
  tab = open_with(examples.clockwork())
  set(tab, "Reach", "2")
  tab.press_in("Try it", "enter")
  expect tab.is_disabled("Try it")
  tab.click("Undo")
  place(tab, "Pollux", [0])
  expect tab.is_enabled("Try it")
  set(tab, "Castor older by", "5")
  expect tab.is_disabled("Try it") and tab.has_text(css(".verdict"), "start at a reunion")
}
