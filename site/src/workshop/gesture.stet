// The stages of a press on the workshop's board. `Stage.after` says when one makes its edit.
import ../rules/grid { Square }
import ./press { Pointer, Press }

pub type Stage = idle | pinching | held(Press) | awaiting_click(Press) | finished(Press)

// What the browser reports, in the order that it comes. A pointer lands somewhere on the page, and
// if that's on a square, it then presses it. `is_typing` is for a finger or a pen that lifts while
// a field still has the focus.
pub type Signal =
  | landed(is_first: Bool)
  | pressed(Press)
  | moved(pointer: Pointer, heard_by: Square, under_pointer: Square)
  | lifted(pointer_id: Int, is_typing: Bool)
  | canceled
  | clicked(is_by_key: Bool)
  | no_click_came

pub fn Stage.after(self, signal: Signal) -> Stage {
  match (self, signal) {
    (_, :landed(is_first)) => if is_first { :idle } else { :pinching }
    (:idle, :pressed(begun)) => :held(begun)
    (:held(it), :moved(pointer, heard_by, under)) => :held(it.moved(pointer, heard_by, under))
    (:held(it), :lifted(id, is_typing)) if id == it.pointer_id => after_lift(it, is_typing)
    (:held(_), :canceled) => :idle
    (:awaiting_click(it), :clicked(is_by_key)) => if is_by_key { :idle } else { :finished(it) }

    // A finger that lingered or wandered gets no click, but it still lays its square.
    (:awaiting_click(it), :no_click_came) if it.tool.is_laying() => :finished(it)
    else => self
  }
}

fn after_lift(held: Press, is_typing: Bool) -> Stage {
  // A piece is only placed by a click, so a finger that scrolls the page places nothing.
  if not held.tool.is_laying() { return :awaiting_click(held) }

  // A tap only ends a field's entry on the way to its click, and that edit has to come first.
  if is_typing and not held.is_drag() { return :awaiting_click(held) }
  :finished(held)
}
