import ../rules/edits { Edit, Tool }
import ./press { Area }

const corner = Square(0, 0)
const beside = Square(1, 0)
const lift = Signal.lifted(1, is_typing: false)
const click = Signal.clicked(is_by_key: false)

// Presses a pixel from the right edge of a square that's 50 wide. Returns the edit, if the last
// signal finishes the press.
fn edit_after(tool: Tool, signals: [Signal]) -> Edit? {
  drawn_in = Area { left: 0.0, top: 0.0, right: 50.0, bottom: 50.0 }
  var stage =
    Stage.idle.after(:pressed(Press(tool, corner, drawn_in, Pointer { id: 1, x: 49.0, y: 25.0 })))
  for signal in signals { stage = stage.after(signal) }
  if stage is :finished(done) { done.change() } else { none }
}

fn move_right(pixels: F64, id: Int = 1) -> Signal {
  :moved(Pointer { id, x: 49.0 + pixels, y: 25.0 }, corner, beside)
}

test "a press becomes a drag after more than 4 pixels, and only by its own pointer" {
  expect edit_after(:deck, [move_right(4.0), lift]) == Edit.lay(true, corner, corner)
  expect edit_after(:deck, [move_right(4.5), lift]) == Edit.lay(true, corner, beside)
  expect edit_after(:deck, [move_right(20.0, id: 2), lift]) == Edit.lay(true, corner, corner)
}

test "a piece is placed by the pointer's click, however late that is, and by nothing else" {
  expect edit_after(:tree, [lift, :no_click_came, click]) == Edit.use(:tree, corner)
  expect edit_after(:tree, [lift, :no_click_came]) is none
  expect edit_after(:tree, [lift, :clicked(is_by_key: true), click]) is none
}

test "a tap that may end an entry lays its deck at the click, or once none has come" {
  tap = Signal.lifted(1, is_typing: true)
  expect edit_after(:deck, [tap]) is none
  expect edit_after(:deck, [tap, each(click, :no_click_came)]) == Edit.lay(true, corner, corner)
  expect edit_after(:deck, [move_right(20.0), tap]) == Edit.lay(true, corner, beside)
}

test "a press that's canceled, or joined by a second finger, makes no edit" {
  upset = each(Signal.canceled, :landed(is_first: false))
  expect edit_after(each(Tool.deck, :tree), [upset, lift, click]) is none
}
