import test_tabs { BrowserTab, becomes_true, css, wait }
import ./helpers { is_drawn_at, news, open_muted, open_puzzle, play, play_moves, square, text_of }
import ./rules/examples { corridor }
import ./rules/journey { Journey }
import ./rules/puzzles
import ./rules/world { World }

with test_tabs

const thinking = "Looking for a way…"

fn get_hint(tab: BrowserTab) -> Text {
  tab.click("Hint")
  expect becomes_true(5s, () => news(tab) != thinking)
  news(tab)
}

test "a hint marks a square and selects the twin, and lapses with the next move" {
  tab = open_puzzle(1)
  tab.press("x")
  expect get_hint(tab) == "Try moving Pollux right." and is_drawn_at(tab, "hint", 2, 2)
  tab.press("right")
  expect is_drawn_at(tab, "pollux", 2, 2) and tab.count(css("[data-piece=hint]")) == 0
}

fn follow_hints(tab: BrowserTab, most: Int = 30) {
  for _ in 0..most {
    if tab.is_disabled("Hint") { break }
    (_, direction) = get_hint(tab).replace(".", "").cut_last(' ')
    tab.press(direction else "")
  }
}

test "hints lead a player who has strayed to a reunion" {
  tab = open_puzzle(3)
  play(tab, "ldRD")
  follow_hints(tab)
  expect news(tab) == "Reunited, with both the same age!"
}

test "hints from the start make par, even after a longer route was found" {
  tab = open_muted(3)
  play(tab, "ldRD")
  follow_hints(tab)
  tab.press("r")
  follow_hints(tab)
  expect text_of(tab, ".tally") == "Move 8 · par 8 · best 8"
}

test "hints don't lead a player back through a detour that he has taken back" {
  tab = open_muted(1)
  play(tab, "udududududud")
  _ = get_hint(tab)
  tab.press("r")
  play(tab, "u")
  follow_hints(tab)
  expect text_of(tab, ".tally") == "Move 6 · par 4 · best 6"
}

type Wandering = List<Move> where it.size <= 6

test "moves that were undone never make the hints' way longer" (
  wandering: Wandering,
  kept: u8,
  has_head_start: Bool,
) {
  set_time_limit(5m)
  number = if has_head_start { 3 } else { 1 }
  var journey = Journey(puzzles.all[number - 1].start)
  var worlds: List<World> = [journey.world]
  for move in wandering {
    if journey.play(move) { worlds.push(journey.world) }
  }

  if journey.world.is_reunion() or journey.steps.is_empty() { return }
  back_to = Int(kept) % worlds.size
  var search = Search(worlds[back_to])
  direct = search.advance(leads_per_frame * most_frames) else return

  tab = open_muted(number)
  play_moves(tab, journey.route())
  _ = get_hint(tab)
  for _ in back_to..journey.steps.size { tab.press("z") }
  follow_hints(tab, most: direct.size)
  expect news(tab).starts_with("Reunited")
}

test "a route that was found once is followed without another search" {
  tab = open_muted(3)
  play(tab, "ldRD")
  first = get_hint(tab)
  follow_hints(tab, most: 1)
  tab.press("h")
  expect news(tab) == "Try moving Castor right."
  tab.press("z")
  tab.press("h")
  expect news(tab) == first
}

test "where a search finds nothing, a hint keeps to the player's own way to a known route" {
  set_time_limit(120s)
  tab = open_muted(12)
  play(tab, "UDlRRURr")
  expect get_hint(tab).starts_with("Try moving")
  for _ in 0..4 { tab.press("z") }
  play(tab, "r")
  expect get_hint(tab) == "No way turned up from here. Undo back to move 4, and ask again."
  tab.press("z")
  expect get_hint(tab) == "Try moving Castor right."
}

test "a route that was found in one puzzle isn't offered in another" {
  tab = open_muted(1)
  play(tab, "U")
  _ = get_hint(tab)
  tab.click("Puzzle 2")
  play(tab, "U")
  follow_hints(tab)
  expect news(tab) == "Reunited, with Pollux 6 ticks older!"
}

test "nor is it offered in another puzzle of the same title" {
  tab = helpers.open_link(corridor())
  play(tab, "R")
  _ = get_hint(tab)
  tab.visit(helpers.address_of(corridor("rrRR", gap: 2)))
  play(tab, "R")
  follow_hints(tab)
  expect news(tab) == "Reunited, with Castor 2 ticks older!"
}

test "there's no hint after a reunion" {
  tab = open_muted(1)
  play(tab, "rrll")
  tab.press("h")
  expect news(tab) == "Reunited, with Castor 4 ticks older!"
}

test "a hint says how far to go back when the way is blocked" {
  tab = open_puzzle(9)

  // The star ends up against the edge, too far from the shuttles to slow them.
  play(tab, "DURD")
  expect get_hint(tab) == "No way turned up from here. Undo back to move 1, and ask again."
  for _ in 0..3 { tab.press("z") }
  expect get_hint(tab) == "Try moving Castor right."
}

test "a search that's overtaken by a move or another puzzle says nothing" {
  tab = open_puzzle(12)
  play(tab, "l")
  tab.press("h")
  tab.press("h")
  expect news(tab) == thinking
  tab.click(each("Undo", "Puzzle 1"))
  wait(5s)
  expect news(tab).ends_with("or pick a square beside him.")
}

test "a hint says to start over when the very first move was off every known route" {
  tab = open_muted(9)
  play(tab, "RD")
  expect get_hint(tab) == "No way turned up from here. Start over, and ask again."
}

test "a refused move during a search doesn't hide that no way turned up" {
  tab = open_muted(9)
  play(tab, "RD")
  tab.press("h")
  tab.press("down")
  expect news(tab) == "A star needs a bare square to slide onto."
  wait(5s)
  expect news(tab) == "No way turned up from here. Start over, and ask again."
}

// The things that a player can do without changing the attempt.
type Fidget = bump | far_click | switch_twin | redo_nothing | same_puzzle

test "every kind of answer is shown, whatever else the player does while he waits" {
  set_time_limit(120s)
  (number, letters, answer) = each(
    (9, "RD", "No way turned up from here. Start over, and ask again."),
    (9, "DURD", "No way turned up from here. Undo back to move 1, and ask again."),
    (12, "UDlRRURrl", "Try moving Castor right."),
  )

  tab = open_muted(number)
  play(tab, letters)
  tab.press("h")
  expect news(tab) == thinking
  match Fidget.all[each(0..Fidget.all.size)] {
    :bump => tab.press("down")
    :far_click => tab.click(square(4, 1))
    :switch_twin => tab.press("x")
    :redo_nothing => tab.press("y")
    :same_puzzle => tab.click("Puzzle {number}")
  }

  expect becomes_true(5s, () => news(tab) == answer)
}
