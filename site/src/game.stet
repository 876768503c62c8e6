// The attempt that's being played, and the moves that a player makes in it.
import extra/undo
import ./choice
import ./rules/grid { Direction, Square }
import ./rules/journey { Journey }
import ./rules/moves { Move }
import ./rules/world { Who }
import ./saves/attempts
import ./sound
import ./source { Source }
import ./words

pub var source = Source.chosen(choice.latest())
pub live puzzle = @source.puzzle()
pub live is_trial = @source is :trial(_)

pub var attempt = Journey(@puzzle.start)
var history = undo.History<Journey>.new()

// This goes up at every change to the attempt, including an undo.
pub var turn = 0

// The twin who will make the next move.
pub var selected = @puzzle.solution[0].who

// Why the last thing that the player tried didn't work.
pub var complaint: Text? = none

pub live is_won = @attempt.world.is_reunion()
pub live can_undo = @history.can_undo()
pub live can_redo = @history.can_redo()

// This takes up the puzzle's saved attempt, if it has one.
pub fn begin(take next: Source) {
  @source = next
  resume()
}

pub fn begin_at_reunion(take next: Source, solution: [Move]) {
  @source = next
  replay(solution, may_reunite: true)
  sound.ring_for_move(@attempt)
}

// This runs as the page opens too, which brings back the last visit's moves.
task follow_saved_attempt {
  restart on attempts.outside_changes

  if not @is_trial and @source.saved_route() != unfinished_route() { resume() }
}

// After a reunion there's nothing to come back to, so the puzzle starts afresh next time.
fn unfinished_route() -> List<Move> {
  if @is_won { [] } else { @attempt.route() }
}

// The saved moves may be from another version of the puzzle, where they didn't end it.
fn resume() { replay(@source.saved_route(), may_reunite: false) }

// Plays moves from the start, so that each can be undone, and stops at one that's refused.
fn replay(route: [Move], may_reunite: Bool) {
  @attempt = Journey(@puzzle.start)
  @history.clear()
  for move in route {
    var next = copy @attempt
    if not next.play(move) or (next.world.is_reunion() and not may_reunite) { break }
    @history.record(replace(edit @attempt, next))
  }

  select(@attempt.steps.last()?.move.who else @puzzle.solution.first()?.who else :castor)
  begin_turn()
}

// This follows each change that the player makes to the attempt.
fn end_turn() {
  @source.save_route(unfinished_route())
  begin_turn()
}

// app.stet claims that no score is recorded but by this.
fn record_reunion() {
  proved require @attempt.world.is_reunion()

  @source.record_solution(@attempt.route())
}

fn begin_turn() {
  @turn += 1
  clear_complaint()
}

pub fn clear_complaint() { @complaint = none }

pub fn select(who: Who) {
  @selected = who
  clear_complaint()
}

pub fn step(direction: Direction) {
  if @is_won { return }
  move = Move { who: @selected, direction }
  before = copy @attempt
  if @attempt.play(move) {
    @history.record(before)
    end_turn()
    if @is_won { record_reunion() }
    sound.ring_for_move(@attempt)
  } else {
    @complaint = moves.refusal(@attempt.world, move).map(reason => "{words.refusal(reason)}")
  }
}

// A square beside the selected twin is a step, even if his brother is on it, since that's how they
// meet. Anywhere else, picking his brother selects him.
pub fn pick(square: Square) {
  if @is_won { return }
  here = @attempt.world.twin(@selected).square
  if Direction.all.first_where(it => here.toward(it) == square) is some(direction) {
    step(direction)
  } else if @attempt.world.twin(@selected.brother()).square == square {
    select(@selected.brother())
  } else if square != here {
    @complaint = "{@selected.label} goes one square at a time: up, down, left or right."
  }
}

pub fn undo_move() {
  if @history.undo(edit @attempt) { end_turn() }
}

pub fn redo_move() {
  if @history.redo(edit @attempt) { end_turn() }
}

// This can be undone, so a slip of the finger loses nothing.
pub fn start_over() {
  if @attempt.steps.is_empty() { return }
  @history.record(@attempt)
  @attempt = Journey(@puzzle.start)
  end_turn()
}
