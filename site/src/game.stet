// The game that's being played, and everything that a player can do to it.
import extra/undo
import ./rules/grid { Direction, Square }
import ./rules/journey { Journey }
import ./rules/moves { Move }
import ./rules/puzzles
import ./rules/world { Who }
import ./words

pub var puzzle_index = 0
pub live puzzle = puzzles.all[@puzzle_index]

pub var attempt = Journey(@puzzle.start)
var history = undo.History<Journey>.new()

// The twin who will make the next move.
pub var selected = @puzzle.solution[0].who

// Why the last thing that the player tried didn't work.
pub var complaint: Text? = none

pub live is_won = @attempt.world.is_reunion()
pub live can_undo = @history.can_undo()
pub live can_redo = @history.can_redo()

pub fn select(who: Who) {
  @selected = who
  @complaint = none
}

pub fn step(direction: Direction) {
  if @is_won { return }
  move = Move { who: @selected, direction }
  before = copy @attempt
  if @attempt.play(move) {
    @history.record(before)
    @complaint = none
  } else {
    @complaint = moves.refusal(@attempt.world, move).map(reason => "{words.refusal(reason)}")
  }
}

// A square beside the selected twin is a step, even if his brother is on it, since that's how they
// meet. Anywhere else, picking his brother selects him.
pub fn pick(square: Square) {
  if @is_won { return }
  here = @attempt.world.twin(@selected).square
  if Direction.all.first_where(it => here.toward(it) == square) is some(direction) {
    step(direction)
  } else if @attempt.world.twin(@selected.brother()).square == square {
    select(@selected.brother())
  } else if square != here {
    @complaint = "{@selected.label} goes one square at a time: up, down, left or right."
  }
}

pub fn undo_move() {
  @history.undo(edit @attempt)
  @complaint = none
}

pub fn redo_move() {
  @history.redo(edit @attempt)
  @complaint = none
}

// This can be undone, so a slip of the finger loses nothing.
pub fn start_over() {
  if @attempt.steps.is_empty() { return }
  @history.record(@attempt)
  @attempt = Journey(@puzzle.start)
  @complaint = none
}
