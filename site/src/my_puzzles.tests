import test_tabs { BrowserTab }
import ./helpers { address_of, new_draft, open_muted, play, remove_puzzle, text_of }
import ./rules/draft { Draft }
import ./rules/examples { corridor }
import ./rules/puzzles

with test_tabs

// All three have one title, and the first two have one start too.
table Namesake | letters: Str {
  original     | "rrll"
  exact_copy   | "rrll"
  other        | "rrRR"
}

fn Namesake.draft(self) -> Draft {
  first = puzzles.all[0]
  if self == :other { return corridor(@letters, title: first.title, gap: 2) }
  Draft { title: first.title, design: Design.copy_of(first.start), solution: first.solution }
}

type Action = begin(Namesake) | solve(Namesake) | remove(Namesake) | solve_in_trial
type Actions = List<Action> where it.size <= 5

data Standing { is_begun: Bool = false, is_solved: Bool = false }

fn visit(tab: BrowserTab, puzzle: Namesake) {
  if puzzle == :original { tab.click("Puzzle 1") } else { tab.visit(address_of(puzzle.draft())) }
}

fn take_action(tab: BrowserTab, edit model: Map<Namesake, Standing>, action: Action) {
  match action {
    :begin(puzzle) | :solve(puzzle) => {
      is_begun = action is :begin(_)
      visit(tab, puzzle)
      tab.press("r")
      play(tab, if is_begun { "r" } else { puzzle.letters })
      edit standing = model.get_or_insert(puzzle, Standing {})
      standing = Standing { is_begun, is_solved: standing.is_solved or not is_begun }
    }
    :remove(:original) => {}
    :remove(puzzle) => {
      visit(tab, puzzle)
      about = if puzzle == :other { "5 × 1 · Castor 2" } else { "7 × 5 · Castor 4" }
      remove_puzzle(tab, "{about} ticks older")
      model[puzzle] = Standing {}
    }
    :solve_in_trial => {
      tab.click("Workshop")
      tab.click("Try it")
      play(tab, "rrll")
    }
  }
}

test "nothing done to one puzzle or the draft changes another's score or attempt" (
  actions: Actions,
) {
  set_time_limit(10m)
  tab = open_muted(1)
  tab.click("Workshop")
  new_draft(tab, "Copy of The Twin Paradox")
  var model = Map<Namesake, Standing>()
  for action in actions { take_action(tab, edit model, action) }
  tab.reload()
  for puzzle in Namesake.all {
    standing = model.get(puzzle) else Standing {}
    best = if standing.is_solved { " · best 4" } else { "" }
    visit(tab, puzzle)
    expect text_of(tab, ".tally") == "Move {Int(standing.is_begun)} · par 4{best}"
  }
}
