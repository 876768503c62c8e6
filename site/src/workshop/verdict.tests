import test_tabs { css, open_tab, wait }
import ../helpers {
  build_clockwork, build_corridor, new_draft, open_muted, open_with, open_workshop, play,
  play_clockwork, play_moves, set, shared, shared_code, text_of, try_out,
}
import ../rules/design { Design }
import ../rules/draft { Draft }
import ../rules/examples { corridor, largest }
import ../rules/link
import ../rules/puzzles
import ../rules/sketch { sketch }

with test_tabs

test "a draft is shared once it's solved, and an edit withdraws that until it's undone" {
  set_time_limit(120s)
  tab = build_corridor()
  expect text_of(tab, ".board .rate") == "4 | 4 | 3 | 2 | 1" and tab.is_disabled("Share")
  tab.click("Try it")
  play(tab, "rlrrll")
  wait(1s)
  expect text_of(tab, ".ages") == "Castor is 24 ticks old, and Pollux is 23."
  expect text_of(tab, ".score") == "6 moves. It can be shared, with par 6."
  tab.click(css("dialog button", text: "Keep building"))
  set(tab, "Castor older by", "2")
  expect tab.is_disabled("Share")
  tab.click("Undo")
  tab.reload()
  expect shared(tab) == corridor()
  set(tab, "Title", "Hall")
  expect shared(tab) == corridor(title: "Hall")
  try_out(tab, "rrll")
  try_out(tab, "rlrrll")
  expect shared(tab) == corridor("rrll", title: "Hall")

  // The shorter solution came after the new title, and outlasts it.
  tab.click("Undo")
  expect shared(tab) == corridor("rrll")
}

test "a saved solution that doesn't work can't be shared" {
  expect open_with(corridor("rrll", gap: 2)).is_disabled("Share")
}

test "a copy that keeps an original's title has a score of its own" {
  tab = open_muted(1)
  play(tab, "rrll")
  tab.click("Workshop")
  new_draft(tab, "Copy of The Twin Paradox")
  set(tab, "Castor older by", "1")
  try_out(tab, "rl")
  tab.visit("/#{shared_code(tab)}")
  play(tab, "rl")
  expect text_of(tab, ".tally, .age") == "Move 2 · par 2 · best 2 | 8 | 7"
  tab.reload()
  expect text_of(tab, "main h2, .tally") == "The Twin Paradox | Move 0 · par 2 · best 2"
  tab.click("Puzzle 1")
  expect text_of(tab, ".tally") == "Move 0 · par 4 · best 4"
}

test "machines play alike in the trial and from the link" {
  set_time_limit(120s)
  tab = build_clockwork()
  tab.click("Try it")
  play_clockwork(tab)
  tab.click("Workshop")
  play_clockwork(open_tab("/#{shared_code(tab)}", browser: "friend"))
}

test "each of the twelve can be copied, solved and shared" {
  set_time_limit(5m)
  puzzle = puzzles.all[each(0..puzzles.all.size)]
  tab = open_workshop()
  new_draft(tab, "Copy of {puzzle.title}")
  expect tab.is_disabled("Share")
  tab.click("Try it")
  play_moves(tab, puzzle.solution)
  tab.click("Workshop")
  expect link.open(shared_code(tab)).start == puzzle.start
}

test "a reunion at move 201 is one too late to share" {
  set_time_limit(120s)
  tab = open_with(Draft { ..corridor(""), design: Design.copy_of(sketch("CP.")) })
  tab.click("Try it")
  play(tab, "{"rl".repeat(100)}l")
  wait(1s)
  expect text_of(tab, ".score") == "201 moves. Solve it within 200 moves to share it."
}

test "the largest draft makes a link, and its workshop, game and list fit a small phone" {
  set_time_limit(5m)
  maker = open_with(largest())
  maker.resize(340, 700)
  expect not maker.overflows_horizontally(css("html, header, main, .panel"))
  friend = open_tab("/#{shared_code(maker)}", browser: "friend")
  friend.resize(340, 700)
  friend.click("Sound")
  play_moves(friend, largest().solution)
  expect text_of(friend, ".tally") == "Move 200 · par 200 · best 200"
  expect not friend.overflows_horizontally(css("html, header, main, .panel"))
  wait(1s)
  friend.click(css("dialog button", text: "My puzzles"))
  friend.click("Share")
  expect not friend.overflows_horizontally(css("dialog"))
}
