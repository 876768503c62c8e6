import test_tabs { open_blank_tab, open_tab }
import ../helpers { open_muted, open_puzzle, play, store_scores, text_of, tip }
import ../rules/puzzles

with test_tabs

test "the best score is the one that's kept" {
  tab = open_tab("/")
  expect tip(tab, 1) == "The Twin Paradox: not solved yet"
  for (letters, standing) in [
    ("udrrll", "solved"), ("rrll", "solved at par"), ("udrrll", "solved at par"),
  ] {
    play(tab, letters)
    tab.reload()
    expect tip(tab, 1) == "The Twin Paradox: {standing}"
  }
}

test "solving a puzzle again changes its best score only by beating it" {
  tab = open_muted(1)
  for (letters, best) in [
    ("ududrrll", 8), ("ududrrll", 8), ("udrrll", 6), ("ududrrll", 6), ("rrll", 4), ("rrll", 4),
  ] {
    play(tab, letters)
    tab.reload()
    expect text_of(tab, ".tally") == "Move 0 · par 4 · best {best}"
  }

  tab.click("Puzzle 2")
  expect text_of(tab, ".tally") == "Move 0 · par 6"
}

test "a score counts the moves that stand, and not those that were undone or refused" {
  tab = open_muted(1)
  play(tab, "ll")
  tab.press("z")
  play(tab, "rrll")
  expect text_of(tab, ".tally") == "Move 4 · par 4 · best 4"
}

test "a saved score below 1 is no score, and costs no other puzzle its own" {
  tab = open_muted(1)
  store_scores(tab, [("The Twin Paradox", each("-3", "0", "-1e30")), ("Catching Up", "10")])
  tab.reload()
  expect text_of(tab, ".tally") == "Move 0 · par 4"
  expect tip(tab, 1) == "The Twin Paradox: not solved yet"
  play(tab, "rrll")
  tab.reload()
  expect text_of(tab, ".tally") == "Move 0 · par 4 · best 4"
  tab.click("Puzzle 3")
  expect text_of(tab, ".tally") == "Move 0 · par 8 · best 10"
}

type SavedScore = whole(Int) | half(i8) | huge_and_negative | null
type SavedScores = List<SavedScore> where it.size <= 3

fn SavedScore.text(self) -> Text {
  match self {
    :whole(count) => "{count}"
    :half(count) => "{count}.5"
    :huge_and_negative => "-1e30"
    :null => "null"
  }
}

test "a puzzle shows its saved score if that's a count of moves, whatever the others are" (
  scores: SavedScores,
) {
  set_time_limit(10m)
  tab = open_blank_tab()
  store_scores(tab, List.filled_by(scores.size, i => (puzzles.all[i].title, scores[i].text())))
  tab.visit("/")
  for i, score in scores {
    best = if score is :whole(count) and count >= 1 { " · best {count}" } else { "" }
    tab.click("Puzzle {i + 1}")
    expect text_of(tab, ".tally") == "Move 0 · par {puzzles.all[i].par()}{best}"
  }
}

test "two tabs play their own puzzles, and keep each other's scores" {
  first = open_tab("/")
  play(first, "rr")
  second = open_puzzle(2)
  play(second, "RRRRRD")
  play(first, "ll")
  first.reload()
  expect tip(first, 1) == "The Twin Paradox: solved at par"
  expect tip(first, 2) == "Heavy Lifting: solved at par"
}
