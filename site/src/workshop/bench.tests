import test_tabs { BrowserTab, css }
import ../helpers {
  new_draft, open_second_workshop, open_with, open_workshop, place, saved_draft, set, shared, store,
  text_of, try_out,
}
import ../rules/examples { corridor }

with test_tabs

test "two tabs share the draft, and neither undoes the other's work" {
  first = open_workshop()
  place(first, "Deck", [0])
  second = open_second_workshop()
  place(second, "Deck", [1])
  expect first.count(css(".board .tile")) == 2 and first.is_disabled("Undo")
}

test "a saved draft that makes no sense gives way to a blank one" {
  tab = open_workshop()
  no_board = `{"title":"Void","design":{"decks":{"rows":[]}}}`
  store(tab, :draft, each("nonsense", no_board))
  tab.reload()
  expect text_of(tab, "main h2") == "Untitled"
}

test "solving the draft in another tab leaves Undo and Redo, and editing it there ends them" {
  first = open_with(corridor(""))
  new_draft(first, "Copy of The Twin Paradox")
  second = open_second_workshop()
  try_out(second, "rrll")
  expect first.is_enabled("Undo")
  first.click("Undo")
  expect saved_draft(first) == corridor("")
  first.click("Redo")
  expect text_of(first, "main h2, .verdict") == "The Twin Paradox | It can be shared, with par 4."
  expect shared(first).solution.size == 4
  set(second, "Title", "Hall")
  expect first.is_disabled("Undo")
}

// `copy_again` replaces the draft with puzzle 1, which may change nothing but its solution.
type Deed = rename | change_gap | copy_again | solve | solve_at_length | undo | redo | look_away
data Step { is_in_second: Bool, deed: Deed }
type Steps = List<Step> where it.size <= 8

// The draft always has puzzle 1's start, with a gap of 4 or 1.
data Version { title: Text = "The Twin Paradox", gap: Int = 4, par: Int? = none }
data Trail { earlier: List<Version> = [], undone: List<Version> = [] }
data Model { draft: Version = Version {}, trails: List<Trail> = [Trail {}, Trail {}] }

fn Model.learn(edit self, par: Int) { @draft.par = min(par, @draft.par else par) }

fn Model.change_to(edit self, by: Int, next: Version) {
  if next == @draft { return }
  @trails[by] = Trail { earlier: @trails[by].earlier + [@draft] }
  @trails[1 - by] = Trail {}
  @draft = next
}

// Returns the version that was left, whose solution is kept if it still fits.
fn Model.restore(edit self, next: Version) -> Version {
  left = replace(edit @draft, next)
  if left.gap == next.gap and left.par is some(par) { @learn(par) }
  left
}

fn take_step(tab: BrowserTab, edit model: Model, by: Int, deed: Deed) {
  now = copy model.draft
  match deed {
    :rename => {
      title: Text = if now.title == "Hall" { "Passage" } else { "Hall" }
      set(tab, "Title", title)
      model.change_to(by, Version { ..now, title })
    }
    :change_gap => {
      set(tab, "Castor older by", "{5 - now.gap}")
      model.change_to(by, Version { title: now.title, gap: 5 - now.gap })
    }
    :copy_again => {
      new_draft(tab, "Copy of The Twin Paradox")
      model.change_to(by, Version {})
    }
    :solve | :solve_at_length => {
      shortest = if now.gap == 4 { "rrll" } else { "rl" }
      letters = if deed == :solve { shortest } else { "ud{shortest}" }
      try_out(tab, letters)
      model.learn(letters.size)
    }
    :undo => {
      tab.press_in("Undo", "enter")
      left = model.restore(model.trails[by].earlier.pop() else return)
      model.trails[by].undone.push(left)
    }
    :redo => {
      tab.press_in("Redo", "enter")
      left = model.restore(model.trails[by].undone.pop() else return)
      model.trails[by].earlier.push(left)
    }
    :look_away => {
      tab.click("Puzzle 2")
      tab.click("Workshop")
    }
  }
}

fn follow(steps: [Step]) {
  first = open_workshop()
  new_draft(first, "Copy of The Twin Paradox")
  first.reload()
  tabs = [first, open_second_workshop()]
  var model = Model {}
  for step in steps {
    by = Int(step.is_in_second)
    take_step(tabs[by], edit model, by, step.deed)
    draft = saved_draft(first)
    expect (draft.title, draft.design.gap) == (model.draft.title, model.draft.gap)
    expect draft.solution.size == (model.draft.par else 0)
    for i, tab in tabs {
      expect tab.is_disabled("Undo") == model.trails[i].earlier.is_empty()
      expect tab.is_disabled("Redo") == model.trails[i].undone.is_empty()
    }
  }
}

test "a tab loses its Undo and Redo to an edit in another tab, and to nothing else" (steps: Steps) {
  set_time_limit(20m)
  follow(steps)
}

test "a solution that's withdrawn in another tab is an edit, whichever tab found it" {
  follow([
    Step { is_in_second: false, deed: :rename },
    Step { is_in_second: false, deed: :undo },
    Step { is_in_second: each(false, true), deed: :solve },
    Step { is_in_second: true, deed: :copy_again },
  ])
}
