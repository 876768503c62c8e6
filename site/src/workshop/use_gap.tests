import test_tabs { BrowserTab, css, open_tab, wait }
import ../helpers {
  address_of, all_but_the_draft, build_clockwork, everything_saved, news, open_muted,
  open_second_workshop, open_with, play, play_moves, saved_draft, set, shared, shared_code, square,
  store_draft, text_of, try_out,
}
import ../rules/design { Design }
import ../rules/draft { Draft }
import ../rules/examples { clockwork, corridor, largest }
import ../rules/sketch { sketch }

with test_tabs

const use_gap = "Use this gap"

fn try_corridor(letters: Str) -> BrowserTab {
  tab = open_with(corridor(""))
  tab.click("Try it")
  play(tab, letters)
  tab
}

fn request_and_par(tab: BrowserTab) -> Text { text_of(tab, ".request strong, .verdict") }

// Checks that the page says why, and that asking anyway changes nothing.
fn expect_refusal(tab: BrowserTab, reason: Str) {
  expect text_of(tab, ".offer p") == "This gap can't be used, since {reason}."
  expect tab.is_disabled(use_gap)
  before = (everything_saved(tab), text_of(tab, "main"))
  tab.press_in(use_gap, "enter")
  tab.press("g")
  expect (everything_saved(tab), text_of(tab, "main")) == before
}

test "a gap that's used makes a reunion, which can be shared at once" {
  tab = try_corridor("")
  expect not tab.is_visible(use_gap)
  play(tab, "rr")
  expect not tab.is_visible(use_gap)
  play(tab, "RR")
  expect text_of(tab, ".age") == "15 | 13" and tab.count(css(".offer p")) == 0
  tab.click(use_gap)
  expect news(tab) == "Reunited, with Castor 2 ticks older!" and not tab.is_visible(use_gap)
  wait(1s)
  expect text_of(tab, ".score") == "4 moves. It can be shared, with par 4."
  tab.click("See the board")

  friend = open_tab("/#{shared_code(tab)}", browser: "friend")
  friend.click("Sound")
  expect text_of(friend, ".tally, .request strong") == "Move 0 · par 4 | Castor 2 ticks older"
  play(friend, "rrRR")
  expect text_of(friend, ".tally") == "Move 4 · par 4 · best 4"
}

test "using a gap is one edit, which outlasts a reload" {
  tab = open_with(corridor(""))
  try_out(tab, "rrll")
  tab.click("Try it")
  play(tab, "rrrlll")
  expect text_of(tab, ".age") == "24 | 20"
  tab.click(use_gap)
  tab.click("Keep building")
  expect request_and_par(tab) == "It can be shared, with par 6. | Castor 4 ticks older"
  tab.click("Undo")
  expect request_and_par(tab) == "It can be shared, with par 4. | Castor 1 tick older"
  expect saved_draft(tab) == corridor("rrll") and tab.is_disabled("Undo")
  tab.click("Redo")
  tab.reload()
  expect request_and_par(tab) == "It can be shared, with par 6. | Castor 4 ticks older"
  expect shared(tab) == corridor("rrrlll", gap: 4)
}

test "Pollux's lead can be used, by keyboard alone" {
  tab = try_corridor("RRrr")
  expect text_of(tab, ".age") == "13 | 15"
  if each(true, false) {
    tab.press("g")
  } else {
    tab.focus("Start over")
    tab.press("tab")
    tab.press("enter")
  }

  wait(1s)
  tab.press_in("Play again", "enter")
  expect text_of(tab, ".tally, .request strong") == "Move 0 | Pollux 2 ticks older"
  tab.press("right")
  expect text_of(tab, ".tally") == "Move 1"
  tab.press_in("Keep building", "enter")
  expect request_and_par(tab) == "It can be shared, with par 4. | Pollux 2 ticks older"
  expect tab.value("Castor older by") == "-2"
}

test "the offer goes when the twins part, and comes back with their next meeting" {
  tab = try_corridor("rrRR")
  expect tab.is_visible(use_gap)
  play(tab, "r")
  tab.press("g")
  expect not tab.is_visible(use_gap) and saved_draft(tab) == corridor("")
  play(tab, "R")
  expect text_of(tab, ".age") == "20 | 17"
  tab.click(use_gap)
  expect request_and_par(tab) == "Castor 3 ticks older | It can be shared, with par 6."
}

test "the trial's own undo and redo keep to the new gap" {
  tab = try_corridor("rrRRr")
  tab.press("z")
  tab.click(use_gap)
  expect tab.is_disabled("Redo")
  for move in reverse 0..4 {
    tab.press("z")
    expect text_of(tab, ".tally, .request strong") == "Move {move} | Castor 2 ticks older"
  }

  expect tab.is_disabled("Undo")
  for _ in 0..4 { tab.press("y") }
  expect news(tab) == "Reunited, with Castor 2 ticks older!"
  expect saved_draft(tab) == corridor("rrRR", gap: 2)
}

test "if the twins met with that gap before, the trial ends at that meeting" {
  tab = try_corridor("rrRRLlLl")
  expect text_of(tab, ".offer p")
    == "They first met with this gap at move 6, so the trial will end there."

  tab.click(use_gap)
  expect text_of(tab, ".tally, .age") == "Move 6 | 23 | 20" and news(tab).starts_with("Reunited")
  expect shared(tab) == corridor("rrRRLl", gap: 3)
}

fn meet_with_castor_aged(age: Int) -> BrowserTab {
  tab = open_with(corridor(""))
  set(tab, "Castor's age", "{age}")
  tab.click("Try it")
  play(tab, "rrRR")
  tab
}

test "a gap of 99 can be used" {
  tab = meet_with_castor_aged(97)
  expect text_of(tab, ".age") == "112 | 13"
  tab.click(use_gap)
  expect request_and_par(tab) == "Castor 99 ticks older | It can be shared, with par 4."
}

test "a gap of 100 can't be used" {
  tab = meet_with_castor_aged(98)
  expect_refusal(tab, "it's more than 99 ticks")
  expect text_of(tab, ".tally, .request strong, .age") == "Move 4 | Castor 1 tick older | 113 | 13"
}

test "the gap that the twins start together with can't be used" {
  expect_refusal(try_corridor("rl"), "the twins would start at a reunion")
}

test "a gap can be used at move 200, and not after it" {
  set_time_limit(120s)
  tab = open_with(Draft { ..corridor(""), design: Design.copy_of(sketch("C.P.", gap: 1)) })
  tab.click("Try it")
  play(tab, "{"rl".repeat(99)}llrl")
  expect_refusal(tab, "the trial has passed 200 moves")
  for _ in 0..2 { tab.press("z") }
  tab.click(use_gap)
  expect request_and_par(tab) == "both the same age | It can be shared, with par 200."
}

test "the largest draft takes the widest gap from the longest route" {
  set_time_limit(120s)
  tab = open_with(largest())
  set(tab, "Castor older by", "0")
  tab.click("Try it")
  play_moves(tab, largest().solution)
  tab.click(use_gap)
  expect text_of(tab, ".tally") == "Move 200" and shared(tab) == largest()
}

test "on a phone, using a gap leaves every start as it was built" {
  set_time_limit(120s)
  tab = build_clockwork()
  set(tab, "Castor older by", "0")
  tab.resize(340, 700)
  tab.tap("Try it")
  for (twin, x) in [
    ("pollux", 5), ("castor", 1), ("castor", 3), ("pollux", 6), ("castor", 4), ("pollux", 5),
    ("castor", 5),
  ] {
    tab.tap(css("button.plain.{twin}"))
    tab.tap(square(x, 0))
  }

  expect text_of(tab, ".age") == "33 | 26"
  expect not tab.overflows_horizontally(css("html, main, .offer"))
  tab.tap(use_gap)
  expect request_and_par(tab) == "Castor 7 ticks older | It can be shared, with par 7."
  expect saved_draft(tab) == clockwork()
}

test "only a trial offers its gap, and using it touches no other puzzle" {
  tab = open_muted(1)
  play(tab, "rrll")
  tab.press("r")
  play(tab, "rl")
  tab.press("g")
  expect text_of(tab, ".age") == "8 | 7" and not tab.is_visible(use_gap)
  store_draft(tab, corridor(""))
  tab.visit(address_of(corridor()))
  play(tab, "rrRR")
  tab.press("g")
  expect not tab.is_visible(use_gap) and saved_draft(tab) == corridor("")

  before = all_but_the_draft(tab)
  tab.click("Workshop")
  tab.click("Try it")
  play(tab, "rrRR")
  tab.click(use_gap)
  expect shared(tab) == corridor("rrRR", gap: 2) and all_but_the_draft(tab) == before
  tab.click("Puzzle 1")
  expect text_of(tab, ".tally") == "Move 2 · par 4 · best 4"
  tab.click("My puzzles")
  tab.click("Open")
  expect text_of(tab, ".tally, .request strong") == "Move 4 · par 6 | Castor 1 tick older"
}

test "using a gap keeps another tab's new title, and ends its trial of the old gap" {
  tab = try_corridor("rrRR")
  other = open_second_workshop()
  set(other, "Title", "Hall")
  other.click("Try it")
  play(other, "RRrr")
  tab.click(use_gap)
  expect text_of(other, ".tally") == "Workshop" and text_of(tab, ".tally") == "Move 4"
  expect shared(other) == corridor("rrRR", title: "Hall", gap: 2)
}
