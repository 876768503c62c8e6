import test_tabs { css, role, wait }
import ./helpers { address_of, everything_saved, news, open_link, open_muted, play, text_of }
import ./rules/design { Design }
import ./rules/draft { Draft }
import ./rules/examples { clockwork, corridor }
import ./rules/sketch { sketch }

with test_tabs

test "a link plays as the twelve do, and isn't one of them" {
  tab = open_link(corridor())
  expect text_of(tab, "main h2, .tally") == "Corridor | Move 0 · par 6"
  tab.click("Hint")
  expect news(tab) == "Try moving Pollux right."
  play(tab, "rrll")
  wait(1s)
  expect text_of(tab, ".ages") == "Castor is 16 ticks old, and Pollux is 15."
  expect text_of(tab, ".score") == "★ 4 moves, which beats par."
  expect not tab.is_visible("Next puzzle")
  tab.click("See the board")
  expect text_of(tab, ".tally") == "Move 4 · par 6 · best 4"
  expect tab.count(css("nav .unsolved")) == 12 and tab.count(css("nav [aria-current]")) == 0

  tab.click("Puzzle 3")
  tab.reload()
  expect text_of(tab, "main h2") == "Catching Up"
}

test "a link's attempt outlasts a reload and a second visit, and can be undone" {
  tab = open_link(corridor())
  expect tab.address() == "/"
  play(tab, "rr")
  tab.reload()
  expect text_of(tab, "main h2, .tally") == "Corridor | Move 2 · par 6"
  tab.click("Puzzle 1")
  tab.visit(address_of(corridor()))
  tab.press("z")
  expect text_of(tab, "main h2, .tally") == "Corridor | Move 1 · par 6"
}

test "a link keeps every age, clock and timetable" {
  helpers.play_clockwork(open_link(clockwork()))
}

test "a bad link is refused in a sentence, and changes nothing saved" {
  whole = address_of(corridor())
  too_wide = Draft { ..corridor(), design: Design.copy_of(sketch("B...o......", gap: 1)) }
  tab = open_muted(1)
  play(tab, "rrll")
  tab.click("Workshop")
  helpers.new_draft(tab, "Copy of Two Locks")
  tab.visit(whole)
  play(tab, "r")
  before = everything_saved(tab)
  for (address, reason) in [
    ("{whole[..whole.size / 2]}", "is damaged"),
    (address_of(corridor("rrll", gap: 2)), "doesn't end in a reunion"),
    (address_of(corridor("rrllr")), "doesn't end in a reunion"),
    (address_of(too_wide), "breaks a rule"),
    ("/#%E2%82", "is damaged"),
  ] {
    tab.visit(address)
    expect tab.has_text(role(:alert), reason)
    tab.click("Close")
    expect everything_saved(tab) == before and text_of(tab, ".tally") == "Move 1 · par 6"
  }
}
