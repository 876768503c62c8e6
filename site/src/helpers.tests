// What the page tests share: opening a tab, its storage, the workshop, My puzzles and playing.
import json
import test_tabs { BrowserTab, css, in_row, open_tab }
import ./rules/draft { Draft }
import ./rules/journey { Journey }
import ./rules/link
import ./rules/moves { Move }
import ./rules/puzzles
import ./rules/sketch { route }

pub fn open_puzzle(number: Int) -> BrowserTab {
  tab = open_tab("/")
  tab.click("Puzzle {number}")
  tab
}

// Without sound, a test can stay in the simulated browser, which is much the faster.
pub fn open_muted(number: Int) -> BrowserTab {
  tab = open_puzzle(number)
  tab.click("Sound")
  tab
}

pub fn address_of(draft: Draft) -> Text { "/#{link.encode(draft)}" }

pub fn open_link(draft: Draft) -> BrowserTab {
  tab = open_tab(address_of(draft))
  tab.click("Sound")
  tab
}

// The tests have their own copy of the keys, so they fail if one of the page's is changed.
pub table Save | key: Str {
  scores       | "twins-out-of-step"
  last_opened  | "twins-out-of-step-opened"
  attempts     | "twins-out-of-step-attempts"
  draft        | "twins-out-of-step-draft"
  other_links  | "twins-out-of-step-made"
}

pub fn key_of_link(code: Str) -> Text { "twins-out-of-step-made/{code}" }

// The page hears this as another tab's save.
pub fn store(tab: BrowserTab, save: Save, text: Text?) { tab.store(:local, save.key, text) }

pub fn store_draft(tab: BrowserTab, draft: Draft) { store(tab, :draft, json.encode(draft)) }

// Each puzzle's title comes with its score as JSON, so that a score can be a damaged one.
pub fn store_scores(tab: BrowserTab, scores: List<(Text, Text)>) {
  members = scores.map(((title, score)) => "\"{title}\":{score}")
  store(tab, :scores, "\{\"fewest_moves\":\{{members.join(",")}}}")
}

// Each key with its value.
pub fn everything_saved(tab: BrowserTab) -> Map<Text, Text> {
  Map.of(tab.stored_keys(:local), key => (key, tab.stored(:local, key) else panic("it's listed")))
}

pub fn all_but_the_draft(tab: BrowserTab) -> Map<Text, Text> {
  everything_saved(tab).filter((key, _) => key != Save.draft.key)
}

pub fn open_workshop() -> BrowserTab {
  tab = open_muted(1)
  tab.click("Workshop")
  tab
}

// Sound is one setting for every tab, so this doesn't turn it on again.
pub fn open_second_workshop() -> BrowserTab {
  tab = open_tab("/")
  tab.click("Workshop")
  tab
}

pub fn new_draft(tab: BrowserTab, choice: Str) {
  tab.click("New draft")
  tab.click(choice)
}

// Uses a tool on some squares of the top row.
pub fn place(tab: BrowserTab, tool: Str, xs: [Int]) {
  tab.click(css(".palette [aria-label='{tool}']"))
  for x in xs { tab.click(square(x, 0)) }
}

pub fn field(machine: Str, label: Str) -> Text {
  css(".machine[aria-label='{machine}'] [aria-label='{label}']")
}

pub fn set(tab: BrowserTab, target: Str, text: Str) {
  tab.type(target, text)
  tab.press("enter")
}

// Builds a puzzle of one row from a blank draft, by the page's own fields and tools.
fn build_row(title: Str, columns: Int, deck: [Int], pieces: [(Str, Int)]) -> BrowserTab {
  tab = open_workshop()
  set(tab, "Title", title)
  set(tab, "Columns", "{columns}")
  set(tab, "Rows", "1")
  place(tab, "Deck", deck)
  for (tool, x) in pieces { place(tab, tool, [x]) }
  tab
}

// Builds `examples.corridor`.
pub fn build_corridor() -> BrowserTab {
  tab = build_row(
    "Corridor",
    5,
    [0, 1, 2, 3, 4],
    [("Castor", 0), ("Pollux", 0), ("Yellow dwarf", 4)],
  )
  set(tab, "Castor older by", "1")
  tab
}

// Builds `examples.clockwork`.
pub fn build_clockwork() -> BrowserTab {
  tab = build_row(
    "Clockwork",
    9,
    [0, 3, 4, 5, 6, 7, 8],
    [("Castor", 0), ("Shuttle", 1), ("Gate", 4), ("Tree", 5), ("Pollux", 6), ("Yellow dwarf", 8)],
  )

  for (target, text) in [
    ("Castor's age", "5"), ("Castor older by", "7"), ("Shut for", "6"), ("Ripens at", "9"),
  ] {
    set(tab, target, text)
  }

  for (machine, clock) in [("Shuttle", "4"), ("Gate", "2"), ("Tree", "1")] {
    set(tab, field(machine, "Clock"), clock)
  }

  tab
}

pub fn saved_draft(tab: BrowserTab) -> Draft {
  json.decode<Draft>(tab.stored(:local, Save.draft.key) else panic("there's no draft"))
}

pub fn open_with(saved: Draft) -> BrowserTab {
  tab = open_workshop()
  store_draft(tab, saved)
  tab
}

pub fn try_out(tab: BrowserTab, letters: Str) {
  tab.click("Try it")
  play(tab, letters)
  tab.click("Workshop")
}

pub fn shared_code(tab: BrowserTab) -> Text {
  tab.click("Share")
  address = tab.value("Link")
  tab.click("Done")
  address.cut('#').1 else panic("the link has no code")
}

pub fn shared(tab: BrowserTab) -> Draft { link.open(shared_code(tab)).draft }

pub fn titles_in(tab: BrowserTab) -> List<Text> {
  tab.click("My puzzles")
  titles = tab.texts(css(".my-puzzles strong"))
  tab.click("Close")
  titles
}

// Each title in My puzzles, with its par and best. The list has to be open.
pub fn listing(tab: BrowserTab) -> Text {
  text_of(tab, ".my-puzzles strong, .my-puzzles .standing")
}

// Removes the row that has this title, or this line under it. The list has to be open.
pub fn remove_row(tab: BrowserTab, line: Str) {
  tab.click(in_row(line, "Remove"))
  tab.click("Remove it")
}

pub fn remove_puzzle(tab: BrowserTab, line: Str) {
  tab.click("My puzzles")
  remove_row(tab, line)
  tab.click("Close")
}

// The numbers that are drawn on a row of squares, from left to right.
pub fn rates_in_row(tab: BrowserTab, y: Int) -> Text {
  tab.texts(css("[data-square$=',{y}'] .rate")).join("")
}

pub fn square(x: Int, y: Int) -> Text { css("[data-square='{x},{y}']") }

pub fn text_of(tab: BrowserTab, selector: Str) -> Text { tab.texts(css(selector)).join(" | ") }

// What the row of puzzles says about one of them.
pub fn tip(tab: BrowserTab, number: Int) -> Text? { tab.attribute("Puzzle {number}", "data-tip") }

pub fn news(tab: BrowserTab) -> Text { text_of(tab, "main [role=status]") }

// Whether a piece such as "castor" or "star" is drawn on a square.
pub fn is_drawn_at(tab: BrowserTab, piece: Str, x: Int, y: Int) -> Bool {
  tab.count(css("[data-piece={piece}][style*='translate({x * 100}px, {y * 100}px)']")) == 1
}

// Makes moves with the keyboard, and switches twins where it has to.
pub fn play_moves(tab: BrowserTab, moves: [Move]) {
  for move in moves {
    if tab.count(css(".cursor.{move.who.name}")) == 0 { tab.press("x") }
    tab.press(move.direction.name)
  }
}

pub fn play(tab: BrowserTab, letters: Str) { play_moves(tab, route(letters)) }

// Solves `examples.clockwork`, and checks it against figures that were worked out by hand.
pub fn play_clockwork(tab: BrowserTab) {
  play(tab, "R")
  expect news(tab) == "There's nothing to stand on there."
  play(tab, "lRRrRlR")
  expect news(tab).starts_with("Reunited") and text_of(tab, ".age") == "33 | 26"
  expect text_of(tab, "li small") == "clock 30, rate 4 | clock 32, rate 4 | clock 29, rate 4"
}

// A tour is a puzzle's number and some moves. The last two show what no solution does: Pollux with
// fruit, and a rider who is carried there and back.
pub const tours: List<(Int, List<Move>)> = List.filled_by(
  puzzles.all.size,
  i => (i + 1, puzzles.all[i].solution),
) + [(7, route("RRUUlDDRRRRLLulllluu")), (6, route("RuRdududud"))]

// Plays a tour on the page and on a journey of its own, and calls `compare` at the start and after
// each move. The journey's rules are proved, so it says what the page ought to show.
pub fn follow_tour(index: Int, compare: fn(BrowserTab, Journey)) {
  (number, moves) = tours[index]
  tab = open_muted(number)
  var journey = Journey(puzzles.all[number - 1].start)
  compare(tab, journey)
  for move in moves {
    play_moves(tab, [move])
    expect journey.play(move)
    compare(tab, journey)
  }
}
