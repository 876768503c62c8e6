// The draft that's being built, and everything that its maker can do to it.
import json
import storage
import extra/undo
import ../rules/design { Design, most_machines, most_stars }
import ../rules/draft { Draft }
import ../rules/edits { Edit, Tool }
import ../rules/grid { Direction, Square }
import ../rules/made { Made }
import ../rules/moves { Move }
import ../rules/soundness
import ../saves/storage_keys

live saved = storage.slot(
  storage_keys.draft,
  Draft.blank(),
  from_text: read_saved,
  on.outside_change: catch_up(),
)

// Each tab remembers for itself whether it's in the workshop.
live presence = storage.slot(storage_keys.is_in_workshop, false, area: :session)

pub live is_open = @presence.value
pub live current = @saved.value
pub live faults = soundness.faults(@current.design)
pub live shareable: Made? = some(Made.check(@current)) catch _ { none }

var history = undo.History<Draft>.new(max_steps: Size.largest())
pub live can_undo = @history.can_undo()
pub live can_redo = @history.can_redo()

// The draft that `history` leads up to, so that another tab's change can be compared with it.
var last_seen = @saved.value

pub var tool = Tool.deck

// The keyboard's square. It stays on the board if that shrinks.
var aim = Square(0, 0)

pub live cursor = Square(
  min(@aim.x, @current.design.decks.width() - 1),
  min(@aim.y, @current.design.decks.height() - 1),
)

// Why the last thing that the maker tried didn't work.
pub var complaint: Text? = none

fn read_saved(text: Str) -> Draft? {
  found = try json.try_decode<Draft>(text)
  if found.is_within_limits() { found } else { none }
}

// Undo would erase another tab's edit, but it keeps a solution that was found there.
fn catch_up() {
  if @current.was_edited_since(@last_seen) { @history.clear() }
  @last_seen = @current
}

fn save(next: Draft) {
  @last_seen = next
  @saved.set(next)
}

pub fn set_open(is_wanted: Bool) {
  if is_wanted != @is_open { @presence.set(is_wanted) }
}

pub fn choose(chosen: Tool) {
  @tool = chosen
  @complaint = none
}

pub fn move_cursor(direction: Direction) {
  next = @cursor.toward(direction)
  if @current.design.is_on_board(next) { @aim = next }
}

pub fn use_at_cursor() { apply_at(copy @cursor, :use(@tool, @cursor)) }

// The cursor goes to the square that's edited.
pub fn apply_at(square: Square, change: Edit) {
  @aim = square
  apply(change)
}

pub fn apply(change: Edit) {
  var next = copy @current
  if next.apply(change) {
    replace_with(next)
  } else {
    @complaint = "There's only room for {most_stars} stars and {most_machines} machines."
  }
}

pub fn replace_with(next: Draft) {
  @complaint = none
  if next == @current { return }
  @history.record(@current)
  save(next)
}

// Finding a solution isn't an edit, so there's nothing to undo.
pub fn keep_solution(solved: Design, route: [Move]) {
  @saved.change(it => it.keep_solution(solved, route))
  catch_up()
}

pub fn undo_edit() {
  var next = copy @current
  if @history.undo(edit next) { restore(next) }
}

pub fn redo_edit() {
  var next = copy @current
  if @history.redo(edit next) { restore(next) }
}

// Undoing a new title mustn't lose a solution that was found since.
fn restore(take next: Draft) {
  next.keep_solution(@current.design, @current.solution)
  @complaint = none
  save(next)
}
