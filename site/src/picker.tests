import test_tabs { BrowserTab, open_blank_tab, open_tab }
import ./helpers { news, open_muted, open_puzzle, play, store, store_scores, text_of }

with test_tabs

fn tip(tab: BrowserTab, number: Int) -> Text? { tab.attribute("Puzzle {number}", "data-tip") }

test "another puzzle starts afresh, and is still open after a reload" {
  tab = open_tab("/")
  play(tab, "rr")
  tab.click("Puzzle 3")
  expect tab.is_disabled("Undo")
  tab.reload()
  expect text_of(tab, "main h2") == "Catching Up"
}

test "choosing the puzzle that's open loses no moves" {
  tab = open_tab("/")
  play(tab, "rr")
  tab.click("Puzzle 1")
  expect news(tab) == "Castor aged 4 ticks, and Pollux aged 2."
}

test "an unfinished attempt outlasts a look at another puzzle" {
  tab = open_muted(3)
  play(tab, "RRl")
  tab.click("Puzzle 4")
  tab.click("Puzzle 3")
  expect text_of(tab, ".tally") == "Move 3 · par 8" and text_of(tab, ".age") == "16 | 8"
}

test "an unfinished attempt outlasts a reload, and can still be undone" {
  tab = open_muted(3)
  play(tab, "RRl")
  tab.reload()
  expect text_of(tab, ".tally") == "Move 3 · par 8" and text_of(tab, ".age") == "16 | 8"
  expect text_of(tab, "[aria-pressed=true] .name") == "Pollux"
  tab.press("z")
  expect text_of(tab, ".age") == "15 | 6"
}

test "the best score is the one that's kept" {
  tab = open_tab("/")
  expect tip(tab, 1) == "The Twin Paradox: not solved yet"
  for (letters, standing) in [
    ("udrrll", "solved"), ("rrll", "solved at par"), ("udrrll", "solved at par"),
  ] {
    play(tab, letters)
    tab.reload()
    expect tip(tab, 1) == "The Twin Paradox: {standing}"
  }
}

test "solving a puzzle again changes its best score only by beating it" {
  tab = open_muted(1)
  for (letters, best) in [
    ("ududrrll", 8), ("ududrrll", 8), ("udrrll", 6), ("ududrrll", 6), ("rrll", 4), ("rrll", 4),
  ] {
    play(tab, letters)
    tab.reload()
    expect text_of(tab, ".tally") == "Move 0 · par 4 · best {best}"
  }

  tab.click("Puzzle 2")
  expect text_of(tab, ".tally") == "Move 0 · par 6"
}

test "a score counts the moves that stand, and not those that were undone or refused" {
  tab = open_muted(1)
  play(tab, "ll")
  tab.press("z")
  play(tab, "rrll")
  expect text_of(tab, ".tally") == "Move 4 · par 4 · best 4"
}

test "one move over par isn't par" {
  tab = open_tab("/")
  store_scores(tab, [("The Twin Paradox", "5"), ("Heavy Lifting", "6")])
  tab.reload()
  expect tip(tab, 1) == "The Twin Paradox: solved"
  expect tip(tab, 2) == "Heavy Lifting: solved at par"
}

test "a saved score below 1 is no score, and costs no other puzzle its own" {
  tab = open_muted(1)
  store_scores(tab, [("The Twin Paradox", each("-3", "0", "-1e30")), ("Catching Up", "10")])
  tab.reload()
  expect text_of(tab, ".tally") == "Move 0 · par 4"
  expect tip(tab, 1) == "The Twin Paradox: not solved yet"
  play(tab, "rrll")
  tab.reload()
  expect text_of(tab, ".tally") == "Move 0 · par 4 · best 4"
  tab.click("Puzzle 3")
  expect text_of(tab, ".tally") == "Move 0 · par 8 · best 10"
}

type SavedScore = whole(Int) | half(i8) | huge_and_negative | null
type SavedScores = List<SavedScore> where it.size <= 3

fn SavedScore.text(self) -> Text {
  match self {
    :whole(count) => "{count}"
    :half(count) => "{count}.5"
    :huge_and_negative => "-1e30"
    :null => "null"
  }
}

test "a puzzle shows its saved score if that's a count of moves, whatever the others are" (
  scores: SavedScores,
) {
  set_time_limit(10m)
  tab = open_blank_tab()
  store_scores(tab, List.filled_by(scores.size, i => (puzzles.all[i].title, scores[i].text())))
  tab.visit("/")
  for i, score in scores {
    best = if score is :whole(count) and count >= 1 { " · best {count}" } else { "" }
    tab.click("Puzzle {i + 1}")
    expect text_of(tab, ".tally") == "Move 0 · par {puzzles.all[i].par()}{best}"
  }
}

test "two tabs play their own puzzles, and keep each other's scores" {
  first = open_tab("/")
  play(first, "rr")
  second = open_puzzle(2)
  play(second, "RRRRRD")
  play(first, "ll")
  first.reload()
  expect tip(first, 1) == "The Twin Paradox: solved at par"
  expect tip(first, 2) == "Heavy Lifting: solved at par"
}

test "a save that makes no sense opens the first puzzle" {
  tab = open_puzzle(2)
  store(tab, :scores, each("nonsense", `{"last_opened":"Gone"}`))
  store(tab, :last_opened, each(none, some("nonsense"), some(`"Gone"`)))
  tab.reload()
  expect text_of(tab, "main h2") == "The Twin Paradox"
}

test "a reload shows the puzzle that was last opened in any tab, and this tab's keeps its moves" {
  first = open_muted(3)
  _ = open_puzzle(5)
  play(first, "RL")
  first.reload()
  expect text_of(first, "main h2") == "The Stopped Clock"
  expect text_of(first, ".tally").starts_with("Move 0 ·")
  first.click("Puzzle 3")
  expect text_of(first, ".tally, .age") == "Move 2 · par 8 | 17 | 6"
}
