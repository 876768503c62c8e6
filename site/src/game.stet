// The game that's being played, and everything that a player can do to it.
import extra/undo
import ./my_puzzles
import ./rules/design { Design }
import ./rules/grid { Direction, Square }
import ./rules/journey { Journey }
import ./rules/made { Made }
import ./rules/moves { Move }
import ./rules/puzzle_key
import ./rules/puzzles { Puzzle }
import ./rules/reached { Obstacle }
import ./rules/world { Who, World }
import ./saves/attempts
import ./saves/last_opened
import ./saves/scores
import ./sound
import ./words
import ./workshop/bench

const trial_story = "This is a trial of your draft, with no hints or scores."

const made_story =
  "This one came from a workshop. Its par is its maker's best, so you may be able to beat it."

// An original is one of the twelve, and a trial is the maker's play of his draft.
pub type Source = original(Int) | made(Made) | trial(World)

// What would come of using the gap that a trial has reached.
pub type GapOffer = usable(Made) | unusable(Obstacle)

pub var source = source_for(last_opened.key)

// The list may learn a shorter solution while a made puzzle is open.
pub live puzzle: Puzzle = match @source {
  :original(index) => puzzles.all[index]
  :made(opened) => as_puzzle(my_puzzles.find(opened.draft.design) else opened)
  :trial(start) => Puzzle { title: bench.current.title, story: trial_story, start, solution: [] }
}

pub live is_trial = @source is :trial(_)

// What the open puzzle's score and attempt are saved under. A trial has neither.
pub live key: Text? = match @source {
  :original(index) => puzzles.all[index].title
  :made(opened) => puzzle_key.of_made(opened.draft.design)
  :trial(_) => none
}

pub var attempt = Journey(@puzzle.start)
var history = undo.History<Journey>.new()

// This goes up at every change to the attempt, including an undo.
pub var turn = 0

// The twin who will make the next move.
pub var selected = @puzzle.solution[0].who

// Why the last thing that the player tried didn't work.
pub var complaint: Text? = none

pub live is_won = @attempt.world.is_reunion()
pub live can_undo = @history.can_undo()
pub live can_redo = @history.can_redo()

pub live gap_offer: GapOffer? = if @is_trial and @attempt.has_met_at_another_gap() {
  GapOffer.usable(
    reached.with_gap(bench.current, @attempt.world.gap(), @attempt.route())
  ) catch obstacle {
    GapOffer.unusable(obstacle)
  }
} else {
  none
}

fn source_for(wanted: Str) -> Source {
  if my_puzzles.listed.first_where(it => puzzle_key.of_made(it.draft.design) == wanted)
      is some(found) {
    return :made(found)
  }

  :original(puzzles.all.find_where(it => it.title == wanted) else 0)
}

fn as_puzzle(opened: Made) -> Puzzle {
  Puzzle {
    title: opened.draft.title,
    story: made_story,
    start: opened.start,
    solution: opened.draft.solution,
  }
}

// The search goes on from this puzzle, and then comes round to any that were skipped.
pub fn next_unsolved(after: Int) -> Int? {
  List
    .filled_by(puzzles.all.size, i => (after + i) % puzzles.all.size)
    .first_where(index => index != after and scores.best(puzzles.all[index].title) is none)
}

// This runs as the page opens too, which brings back the last visit's moves.
task follow_saved_attempt {
  restart on attempts.outside_changes

  if not @is_trial and saved_route() != unfinished_route() { resume() }
}

pub fn open(index: Int) {
  if bench.is_open or @source != :original(index) { switch_to(:original(index)) }
}

pub fn open_made(chosen: Made) { switch_to(:made(chosen)) }

pub fn open_workshop() {
  bench.set_open(true)
  @source = source_for(last_opened.key)
  resume()
}

pub fn try_draft() {
  if not bench.faults.is_empty() { return }
  @source = :trial(bench.current.design.start() else panic("a sound design has both twins"))
  resume()
}

// The moves are played again, so that undoing them doesn't bring back the old request.
pub fn use_gap() {
  // It saves nothing but the draft.
  claim never uses Storage.set except [bench.replace_with]

  some(:usable(solved)) = copy @gap_offer else return
  bench.replace_with(solved.draft)
  @source = :trial(solved.start)
  replay(solved.draft.solution, may_reunite: true)
  sound.ring_for_move(@attempt)
}

// Another tab may edit the draft during a trial.
task leave_outdated_trial {
  run while @source is :trial(start) and bench.current.design.start() != start

  open_workshop()
}

fn switch_to(take chosen: Source) {
  bench.set_open(false)
  @source = chosen
  resume()

  if @key is some(opened) { last_opened.set(opened) }
}

// It may have been removed in another tab.
task leave_removed_puzzle {
  run while not bench.is_open
    and @source is :made(opened)
    and my_puzzles.find(opened.draft.design) is none

  open(0)
}

fn saved_route() -> List<Move> { attempts.route(@key else return []) }

// After a reunion there's nothing to come back to, so the puzzle starts afresh next time.
fn unfinished_route() -> List<Move> {
  if @is_won { [] } else { @attempt.route() }
}

// The saved moves may be from another version of the puzzle, where they didn't end it.
fn resume() { replay(saved_route(), may_reunite: false) }

// Plays moves from the start, so that each can be undone, and stops at one that's refused.
fn replay(route: [Move], may_reunite: Bool) {
  @attempt = Journey(@puzzle.start)
  @history.clear()
  for move in route {
    var next = copy @attempt
    if not next.play(move) or (next.world.is_reunion() and not may_reunite) { break }
    @history.record(replace(edit @attempt, next))
  }

  select(@attempt.steps.last()?.move.who else @puzzle.solution.first()?.who else :castor)
  begin_turn()
}

// This follows each change that the player makes to the attempt.
fn end_turn() {
  if @key is some(played) { attempts.save(played, unfinished_route()) }
  begin_turn()
}

fn record_score() {
  // Only a reunion earns a score, or in a trial the right to share.
  proved require @attempt.world.is_reunion()

  solved = copy @key else return bench.offer(Design.copy_of(@puzzle.start), @attempt.route())
  scores.record(solved, @attempt.steps.size)
}

fn begin_turn() {
  @turn += 1
  clear_complaint()
}

pub fn clear_complaint() { @complaint = none }

pub fn select(who: Who) {
  @selected = who
  clear_complaint()
}

pub fn step(direction: Direction) {
  if @is_won { return }
  move = Move { who: @selected, direction }
  before = copy @attempt
  if @attempt.play(move) {
    @history.record(before)
    end_turn()
    if @is_won { record_score() }
    sound.ring_for_move(@attempt)
  } else {
    @complaint = moves.refusal(@attempt.world, move).map(reason => "{words.refusal(reason)}")
  }
}

// A square beside the selected twin is a step, even if his brother is on it, since that's how they
// meet. Anywhere else, picking his brother selects him.
pub fn pick(square: Square) {
  if @is_won { return }
  here = @attempt.world.twin(@selected).square
  if Direction.all.first_where(it => here.toward(it) == square) is some(direction) {
    step(direction)
  } else if @attempt.world.twin(@selected.brother()).square == square {
    select(@selected.brother())
  } else if square != here {
    @complaint = "{@selected.label} goes one square at a time: up, down, left or right."
  }
}

pub fn undo_move() {
  if @history.undo(edit @attempt) { end_turn() }
}

pub fn redo_move() {
  if @history.redo(edit @attempt) { end_turn() }
}

// This can be undone, so a slip of the finger loses nothing.
pub fn start_over() {
  if @attempt.steps.is_empty() { return }
  @history.record(@attempt)
  @attempt = Journey(@puzzle.start)
  end_turn()
}
