import test_tabs { BrowserTab, css, open_tab }
import ./helpers { open_muted, play, play_moves, text_of }
import ./rules/puzzles { Puzzle }
import ./rules/world { World }

with test_tabs

// Puzzles 1 and 2 are short enough to be solved often, and 6 has a star and a shuttle to restore.
table Sample | number: Int {
  paradox    | 1
  lifting    | 2
  ferry      | 6
}

// `solve` plays the rest of the solution, if the moves so far have kept to it.
type Action =
  | move(Move)
  | solve
  | undo
  | redo
  | start_over
  | open(Sample)
  | reload
  | move_in_another_tab(Move)

type Actions = List<Action> where it.size <= 12

// The game as a player understands it. Each attempt is just a list of moves.
data Model {
  number: Int = 1,
  played: List<Move> = [],
  earlier: List<List<Move>> = [],
  undone: List<List<Move>> = [],
  bests: Map<Int, Int> = Map(),
  left_at: Map<Int, List<Move>> = Map(),
}

fn Model.chosen(self) -> Puzzle { puzzles.all[@number - 1] }

fn Model.world(self) -> World {
  var world = @chosen().start
  for move in @played {
    world = moves.play(world, move) else panic("the move was refused")
  }

  world
}

fn Model.change_to(edit self, take played: List<Move>) {
  @earlier.push(replace(edit @played, played))
  @undone.clear()
}

fn Model.move(edit self, move: Move) {
  if @world().is_reunion() or moves.play(@world(), move) is none { return }
  @change_to(@played + [move])
  if @world().is_reunion() and @played.size < (@bests.get(@number) else Int.max_value()) {
    @bests[@number] = @played.size
  }
}

// Every puzzle is as it was left, with each of its moves to undo, unless it was left at a reunion.
fn Model.come_back_to(edit self, number: Int) {
  @left_at[@number] = if @world().is_reunion() { [] } else { @played }
  self = Model { number, bests: @bests, left_at: @left_at }
  for move in copy (@left_at.get(number) else []) { @move(move) }
}

fn take_action(tab: BrowserTab, edit model: Model, action: Action) {
  match action {
    :move(move) => {
      play_moves(tab, [move])
      model.move(move)
    }
    :solve => {
      solution = model.chosen().solution
      if not solution.starts_with(model.played) { return }
      for move in solution[model.played.size..] { take_action(tab, edit model, :move(move)) }
    }
    :undo => {
      tab.press("z")
      if model.earlier.pop() is some(it) { model.undone.push(replace(edit model.played, it)) }
    }
    :redo => {
      tab.press("y")
      if model.undone.pop() is some(it) { model.earlier.push(replace(edit model.played, it)) }
    }
    :start_over => {
      tab.press("r")
      if not model.played.is_empty() { model.change_to([]) }
    }
    :open(sample) => {
      tab.click("Puzzle {sample.number}")
      if sample.number != model.number { model.come_back_to(sample.number) }
    }
    :reload => {
      tab.reload()
      model.come_back_to(copy model.number)
    }
    :move_in_another_tab(move) => {
      other = open_tab("/")
      var there = copy model
      there.come_back_to(model.number)
      before = copy there.played
      take_action(other, edit there, :move(move))
      expect_agreement(other, there)
      other.close()
      if there.played == before { return }
      model = there
      model.come_back_to(copy model.number)
    }
  }
}

fn expect_agreement(tab: BrowserTab, model: Model) {
  world = model.world()
  best = model.bests.get(model.number).map(count => " · best {count}") else ""
  expect text_of(tab, "main h2") == model.chosen().title
  expect text_of(tab, ".tally") == "Move {model.played.size} · par {model.chosen().par()}{best}"
  expect text_of(tab, ".age") == "{world.castor.clock} | {world.pollux.clock}"
  expect tab.texts(css("li small"))
    == world.shuttles.map(it => "clock {it.clock}, rate {world.rate_at(it.square())}")

  expect tab.is_disabled("Undo") == model.earlier.is_empty()
  expect tab.is_disabled("Redo") == model.undone.is_empty()
}

fn follow(actions: [Action]) {
  tab = open_muted(1)
  var model = Model {}
  for action in actions {
    take_action(tab, edit model, action)
    expect_agreement(tab, model)
  }
}

test "the page agrees with a plain list of moves, whatever the player does" (actions: Actions) {
  set_time_limit(5m)
  follow(actions)
}

test "a reunion can be undone, redone and started over, and its score stays" {
  follow([:open(:ferry), :solve, :undo, :undo, :redo, :redo, :start_over, :undo, :undo, :solve])
}

test "no move can be redone into another puzzle" {
  follow([:solve, :undo, :open(:lifting), :redo, :undo, :solve, :reload, :open(:paradox)])
}

test "each puzzle keeps its own moves, as they stood after any undo, redo or fresh start" {
  step = Action.move(Move { who: :castor, direction: :right })
  last = each(Action.undo, :redo, :start_over, :solve)
  follow([:open(:lifting), step, step, :undo, last, :open(:ferry), step, :reload, :open(:lifting)])
}

test "two tabs on one puzzle build on each other's moves, up to a reunion" {
  right = Move { who: :pollux, direction: :right }
  left = Move { who: :pollux, direction: :left }
  follow([
    :move(right), :move_in_another_tab(right), :undo, :redo, :move(left),
    :move_in_another_tab(left), :solve, :move_in_another_tab(right),
  ])
}

test "a tab's reunion and its undo are left alone while another tab plays another puzzle" {
  first = open_muted(1)
  play(first, "rrll")
  second = open_tab("/")
  second.click("Puzzle 2")
  play(second, "R")
  expect text_of(first, ".tally") == "Move 4 · par 4 · best 4"
  first.press("z")
  play(second, "R")
  expect text_of(first, ".tally") == "Move 3 · par 4 · best 4" and first.is_enabled("Redo")
}
