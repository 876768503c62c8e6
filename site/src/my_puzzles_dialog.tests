import test_tabs { css, in_row, open_tab, role, wait }
import ./helpers {
  address_of, everything_saved, listing, open_link, open_muted, play, remove_row, text_of,
}
import ./rules/examples { corridor }

with test_tabs

test "an empty list says how to fill it" {
  tab = open_muted(1)
  tab.click("My puzzles")
  expect tab.has_text(role(:dialog), "There's nothing here yet.")
}

test "a puzzle is listed once, with its first title and its shorter solution" {
  tab = open_link(corridor())
  play(tab, "rrll")
  wait(1s)
  tab.click(css(".reunion button", text: "My puzzles"))
  expect listing(tab) == "Corridor | par 6 · best 4"
  tab.click("Close")

  tab.visit(address_of(corridor("rrll", title: "Hall")))
  expect text_of(tab, "main h2, .tally") == "Corridor | Move 0 · par 4 · best 4"
  tab.visit(address_of(corridor()))
  tab.click("My puzzles")
  expect listing(tab) == "Corridor | par 4 · best 4"

  tab.click(in_row("Corridor", "Share"))
  tab.click("Copy link")
  expect tab.is_visible("Copied.") and tab.copied() == tab.value("Link")
  expect tab.value("Link").starts_with("http")
  expect tab.value("Link").ends_with(address_of(corridor("rrll")))
}

test "a puzzle of the same title keeps its own score and attempt" {
  tab = open_link(corridor("rrll"))
  play(tab, "rrll")
  tab.press("z")
  tab.visit(address_of(corridor("rrRR", gap: 2)))
  play(tab, "r")
  tab.click("My puzzles")
  expect listing(tab) == "Corridor | par 4 · best 4 | Corridor | par 4"
  remove_row(tab, "par 4 · best 4")
  expect listing(tab) == "Corridor | par 4"
  tab.reload()
  expect text_of(tab, ".tally") == "Move 1 · par 4"
  play(tab, "rRR")
  expect text_of(tab, ".age") == "15 | 13"

  // The first one's score and attempt went with it.
  tab.visit(address_of(corridor()))
  expect text_of(tab, ".tally") == "Move 0 · par 6"
}

test "nothing is removed without a yes" {
  tab = open_link(corridor())
  play(tab, "r")
  before = everything_saved(tab)
  tab.click("My puzzles")
  tab.click(in_row("Corridor", "Remove"))
  tab.click("Cancel")
  expect everything_saved(tab) == before
}

test "every tab leaves a puzzle that's removed, and nothing of it stays saved" {
  first = open_link(corridor())
  play(first, "rrll")
  first.press("z")
  second = open_tab("/")
  second.click("My puzzles")
  remove_row(second, "Corridor")
  for tab in [first, second] { expect text_of(tab, "main h2") == "The Twin Paradox" }
  expect not everything_saved(first).any((key, text) => key.contains("/") or text.contains("#"))
}
