import json
import test_tabs { BrowserTab, css }
import ./helpers { address_of, new_draft, open_muted, play, text_of }
import ./rules/draft { Draft }
import ./rules/examples { corridor }
import ./rules/puzzles

with test_tabs

// All three have one title, and the first two have one start too.
table Namesake | letters: Str {
  original     | "rrll"
  exact_copy   | "rrll"
  other        | "rrRR"
}

fn Namesake.draft(self) -> Draft {
  first = puzzles.all[0]
  if self == :other { return corridor(@letters, title: first.title, gap: 2) }
  Draft { title: first.title, design: Design.copy_of(first.start), solution: first.solution }
}

type Action = begin(Namesake) | solve(Namesake) | remove(Namesake) | solve_in_trial
type Actions = List<Action> where it.size <= 5

data Standing { is_begun: Bool = false, is_solved: Bool = false }

fn visit(tab: BrowserTab, puzzle: Namesake) {
  if puzzle == :original { tab.click("Puzzle 1") } else { tab.visit(address_of(puzzle.draft())) }
}

fn take_action(tab: BrowserTab, edit model: Map<Namesake, Standing>, action: Action) {
  match action {
    :begin(puzzle) | :solve(puzzle) => {
      is_begun = action is :begin(_)
      visit(tab, puzzle)
      tab.press("r")
      play(tab, if is_begun { "r" } else { puzzle.letters })
      edit standing = model.get_or_insert(puzzle, Standing {})
      standing = Standing { is_begun, is_solved: standing.is_solved or not is_begun }
    }
    :remove(:original) => {}
    :remove(puzzle) => {
      visit(tab, puzzle)
      tab.click("My puzzles")
      size = if puzzle == :other { "5 × 1" } else { "7 × 5" }
      row = tab.texts(css(".mine li")).find_where(it => it.contains(size)) else panic("it's gone")
      tab.click(css(".mine li:nth-of-type({row + 1}) [aria-label=Remove]"))
      tab.click("Remove it")
      tab.click("Close")
      model[puzzle] = Standing {}
    }
    :solve_in_trial => {
      tab.click("Workshop")
      tab.click("Try it")
      play(tab, "rrll")
    }
  }
}

test "nothing done to one puzzle or the draft changes another's score or attempt" (
  actions: Actions,
) {
  set_time_limit(10m)
  tab = open_muted(1)
  tab.click("Workshop")
  new_draft(tab, "Copy of The Twin Paradox")
  var model = Map<Namesake, Standing>()
  for action in actions { take_action(tab, edit model, action) }
  tab.reload()
  for puzzle in Namesake.all {
    standing = model.get(puzzle) else Standing {}
    best = if standing.is_solved { " · best 4" } else { "" }
    visit(tab, puzzle)
    expect text_of(tab, ".tally") == "Move {Int(standing.is_begun)} · par 4{best}"
  }
}

test "a saved puzzle that's damaged or unsolved costs no other" {
  tab = open_muted(1)
  codes: List<Text> = ["nonsense", link.encode(corridor(gap: 2)), link.encode(corridor())]
  tab.store(:local, "twins-out-of-step-made", json.encode(Shelf { codes }))
  tab.click("My puzzles")
  expect text_of(tab, ".mine small") == "5 × 1 · Castor 1 tick older | par 6"
}

test "scores and attempts from before the workshop stay" {
  tab = open_muted(1)
  scores = `{"fewest_moves":{"Heavy Lifting":8},"last_opened":"Heavy Lifting"}`
  attempts = `{"Heavy Lifting":[{"who":"castor","direction":"right"}]}`
  tab.store(:local, "twins-out-of-step", scores)
  tab.store(:local, "twins-out-of-step-attempts", attempts)
  tab.reload()
  expect text_of(tab, ".tally") == "Move 1 · par 6 · best 8"
  tab.visit(address_of(corridor(title: "Heavy Lifting")))
  play(tab, "rrll")
  tab.click("Puzzle 2")
  expect text_of(tab, ".tally") == "Move 1 · par 6 · best 8"
}
