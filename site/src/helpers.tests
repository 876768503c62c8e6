import json
import test_tabs { BrowserTab, css, open_tab }
import ./rules/draft { Draft }
import ./rules/journey { Journey }
import ./rules/link
import ./rules/moves { Move }
import ./rules/puzzles
import ./rules/sketch { route }

pub fn open_puzzle(number: Int) -> BrowserTab {
  tab = open_tab("/")
  tab.click("Puzzle {number}")
  tab
}

// Without sound, a test can stay in the simulated browser, which is much the faster.
pub fn open_muted(number: Int) -> BrowserTab {
  tab = open_puzzle(number)
  tab.click("Sound")
  tab
}

pub fn address_of(draft: Draft) -> Text { "/#{link.encode(draft)}" }

pub fn open_link(draft: Draft) -> BrowserTab {
  tab = open_tab(address_of(draft))
  tab.click("Sound")
  tab
}

// Each key with its value.
pub fn everything_saved(tab: BrowserTab) -> Map<Text, Text> {
  Map.of(tab.stored_keys(:local), key => (key, tab.stored(:local, key) else panic("it's listed")))
}

pub fn all_but_the_draft(tab: BrowserTab) -> Map<Text, Text> {
  everything_saved(tab).filter((key, _) => key != "twins-out-of-step-draft")
}

pub fn open_workshop() -> BrowserTab {
  tab = open_muted(1)
  tab.click("Workshop")
  tab
}

pub fn new_draft(tab: BrowserTab, choice: Str) {
  tab.click("New draft")
  tab.click(choice)
}

// Uses a tool on some squares of the top row.
pub fn place(tab: BrowserTab, tool: Str, xs: [Int]) {
  tab.click(css(".palette [aria-label='{tool}']"))
  for x in xs { tab.click(square(x, 0)) }
}

pub fn field(machine: Str, label: Str) -> Text {
  css(".machine[aria-label='{machine}'] [aria-label='{label}']")
}

pub fn set(tab: BrowserTab, target: Str, text: Str) {
  tab.type(target, text)
  tab.press("enter")
}

// Builds `examples.clockwork` from a blank draft.
pub fn build_clockwork() -> BrowserTab {
  tab = open_workshop()
  for (target, text) in [("Title", "Clockwork"), ("Columns", "9"), ("Rows", "1")] {
    set(tab, target, text)
  }

  place(tab, "Deck", [0, 3, 4, 5, 6, 7, 8])
  for (tool, x) in [
    ("Castor", 0), ("Shuttle", 1), ("Gate", 4), ("Tree", 5), ("Pollux", 6), ("Yellow dwarf", 8),
  ] {
    place(tab, tool, [x])
  }

  for (target, text) in [
    ("Castor's age", "5"), ("Castor older by", "7"), ("Shut for", "6"), ("Ripens at", "9"),
  ] {
    set(tab, target, text)
  }

  for (machine, clock) in [("Shuttle", "4"), ("Gate", "2"), ("Tree", "1")] {
    set(tab, field(machine, "Clock"), clock)
  }

  tab
}

pub fn saved_draft(tab: BrowserTab) -> Draft {
  json.decode<Draft>(tab.stored(:local, "twins-out-of-step-draft") else panic("there's no draft"))
}

pub fn open_with(saved: Draft) -> BrowserTab {
  tab = open_workshop()
  tab.store(:local, "twins-out-of-step-draft", json.encode(saved))
  tab
}

pub fn try_out(tab: BrowserTab, letters: Str) {
  tab.click("Try it")
  play(tab, letters)
  tab.click("Workshop")
}

pub fn shared_code(tab: BrowserTab) -> Text {
  tab.click("Share")
  address = tab.value("Link")
  tab.click("Done")
  address.cut('#').1 else panic("the link has no code")
}

pub fn shared(tab: BrowserTab) -> Draft { link.open(shared_code(tab)).draft }

// The numbers that are drawn on a row of squares, from left to right.
pub fn rates_in_row(tab: BrowserTab, y: Int) -> Text {
  tab.texts(css("[data-square$=',{y}'] .rate")).join("")
}

pub fn square(x: Int, y: Int) -> Text { css("[data-square='{x},{y}']") }

pub fn text_of(tab: BrowserTab, selector: Str) -> Text { tab.texts(css(selector)).join(" | ") }

pub fn news(tab: BrowserTab) -> Text { text_of(tab, "main [role=status]") }

// Whether a piece such as "castor" or "star" is drawn on a square.
pub fn is_drawn_at(tab: BrowserTab, piece: Str, x: Int, y: Int) -> Bool {
  tab.count(css("[data-piece={piece}][style*='translate({x * 100}px, {y * 100}px)']")) == 1
}

// Makes moves with the keyboard, and switches twins where it has to.
pub fn play_moves(tab: BrowserTab, moves: [Move]) {
  for move in moves {
    if tab.count(css(".cursor.{move.who.name}")) == 0 { tab.press("x") }
    tab.press(move.direction.name)
  }
}

pub fn play(tab: BrowserTab, letters: Str) { play_moves(tab, route(letters)) }

// Solves `examples.clockwork`, and checks it against figures that were worked out by hand.
pub fn play_clockwork(tab: BrowserTab) {
  play(tab, "R")
  expect news(tab) == "There's nothing to stand on there."
  play(tab, "lRRrRlR")
  expect news(tab).starts_with("Reunited") and text_of(tab, ".age") == "33 | 26"
  expect text_of(tab, "li small") == "clock 30, rate 4 | clock 32, rate 4 | clock 29, rate 4"
}

// A tour is a puzzle's number and some moves. The last two show what no solution does: Pollux with
// fruit, and a rider who is carried there and back.
pub const tours: List<(Int, List<Move>)> = List.filled_by(
  puzzles.all.size,
  i => (i + 1, puzzles.all[i].solution),
) + [(7, route("RRUUlDDRRRRLLulllluu")), (6, route("RuRdududud"))]

// Plays a tour on the page and on a journey of its own, and calls `compare` at the start and after
// each move. The journey's rules are proved, so it says what the page ought to show.
pub fn follow_tour(index: Int, compare: fn(BrowserTab, Journey)) {
  (number, moves) = tours[index]
  tab = open_muted(number)
  var journey = Journey(puzzles.all[number - 1].start)
  compare(tab, journey)
  for move in moves {
    play_moves(tab, [move])
    expect journey.play(move)
    compare(tab, journey)
  }
}
