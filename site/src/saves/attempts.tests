import json
import test_tabs { BrowserTab, css }
import ../helpers { open_muted, play, store, text_of }
import ../rules/sketch

with test_tabs

test "an unfinished attempt outlasts a look at another puzzle" {
  tab = open_muted(3)
  play(tab, "RRl")
  tab.click("Puzzle 4")
  tab.click("Puzzle 3")
  expect text_of(tab, ".tally") == "Move 3 · par 8" and text_of(tab, ".age") == "16 | 8"
}

test "an unfinished attempt outlasts a reload, and can still be undone" {
  tab = open_muted(3)
  play(tab, "RRl")
  tab.reload()
  expect text_of(tab, ".tally") == "Move 3 · par 8" and text_of(tab, ".age") == "16 | 8"
  expect text_of(tab, "[aria-pressed=true] .name") == "Pollux"
  tab.press("z")
  expect text_of(tab, ".age") == "15 | 6"
}

fn reload_with(tab: BrowserTab, letters: Str) {
  route = json.encode(sketch.route(letters))
  store(tab, :attempts, "\{\"The Twin Paradox\":{route}}")
  tab.reload()
}

test "saved moves are played only until one is refused, and never into a reunion" {
  tab = open_muted(1)
  reload_with(tab, "llu")
  expect text_of(tab, ".tally") == "Move 1 · par 4"
  reload_with(tab, "rrllu")
  expect text_of(tab, ".tally") == "Move 3 · par 4"
}

test "saved moves that make no sense cost no score" {
  tab = open_muted(1)
  play(tab, "rrll")
  store(tab, :attempts, "nonsense")
  tab.reload()
  expect text_of(tab, ".tally") == "Move 0 · par 4 · best 4"
}

test "an attempt that's longer than undo reaches comes back whole" {
  set_time_limit(120s)
  tab = open_muted(1)
  reload_with(tab, "ud".repeat(600))
  expect text_of(tab, ".tally") == "Move 1200 · par 4" and text_of(tab, ".age") == "4800 | 4800"
  tab.press("z")
  expect text_of(tab, ".tally") == "Move 1199 · par 4"
}

test "the game goes on when nothing can be saved, and says so" {
  tab = open_muted(1)
  tab.set_storage_full(true)
  play(tab, "rr")
  expect tab.has_text(css("body"), "couldn't be saved")
  tab.click("Puzzle 2")
  tab.click("Puzzle 1")
  expect text_of(tab, ".tally") == "Move 2 · par 4"
}
