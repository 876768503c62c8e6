// Turns the browser's pointer events into a gesture's signals, and a finished press into its edit.
import browser
import ../rules/edits { Edit }
import ../rules/grid { Square }
import ./bench
import ./gesture { Signal, Stage }
import ./press { Area, Pointer, Press }

// No event says that a click isn't coming. One that does come follows the lift at once, so this is
// long enough to tell, and too short for the maker to notice.
const longest_wait_for_click = 100ms

pub helper follow_pointer() {
  var stage = Stage.idle

  // Deck that a press will lay or clear is shown while it's held.
  pub live preview: Edit? = if @stage is :held(it) and it.tool.is_laying() {
    it.change()
  } else {
    none
  }

  // Every press finishes here.
  fn hear(signal: Signal) {
    match @stage.after(signal) {
      :finished(done) => {
        @stage = :idle

        // A resize may have removed its square since it began.
        if bench.current.design.is_on_board(done.square) {
          bench.apply_at(done.square, done.change())
        }
      }
      next => if next != @stage { @stage = next }
    }
  }

  pub fn begin(square: Square, event: PointerEvent) {
    if event.button != 0 { return }
    (left, top) = (event.client_x - event.x, event.client_y - event.y)
    drawn_in = Area { left, top, right: left + event.width, bottom: top + event.height }
    hear(:pressed(Press(bench.tool, square, drawn_in, pointer_of(event))))
  }

  // The square that was pressed hears the whole drag, and its own size is the unit.
  pub fn drag(square: Square, event: PointerEvent) {
    across = (event.x / event.width).floor().to_int() else 0
    down = (event.y / event.height).floor().to_int() else 0
    hear(:moved(pointer_of(event), square, Square(square.x + across, square.y + down)))
  }

  // A second finger may land anywhere, and a press may end anywhere if its square moves or goes.
  pub fn listen_to_the_page() {
    // With `capture`, this is heard before a square calls `begin`.
    document.on_pointerdown(event => hear(:landed(event.is_primary)), capture: true)
    document.on_pointerup(event => {
      hear(:lifted(event.pointer_id, event.pointer_type != "mouse" and is_in_field()))
    })

    document.on_pointercancel(_ => hear(:canceled))

    // A key's click on a button has no count.
    document.on_click(event => hear(:clicked(is_by_key: event.detail <= 0)))
  }

  task wait_for_click {
    run while @stage is :awaiting_click(_)

    await sleep(longest_wait_for_click)
    hear(:no_click_came)
  }
}

fn pointer_of(event: PointerEvent) -> Pointer {
  Pointer { id: event.id, x: event.client_x, y: event.client_y }
}

fn is_in_field() -> Bool { document.active_element?.as<HTMLInputElement>() is not none }
