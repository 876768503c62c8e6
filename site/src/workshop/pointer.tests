import test_tabs { BrowserTab, css, open_blank_tab, wait }
import ../helpers { open_with, open_workshop, place, saved_draft, square, store_draft, text_of }
import ../keyboard
import ../rules/design { Design }
import ../rules/draft { Draft }
import ../rules/edits { Edit, Tool }
import ../rules/examples { corridor }
import ../rules/grid { Square }
import ../rules/sketch { sketch }

with test_tabs

const drawing = css("#plan")

fn open_on_phone(draft: Draft) -> BrowserTab {
  tab = open_blank_tab()
  tab.add_touch_screen()
  tab.resize(390, 800)
  store_draft(tab, draft)
  tab.visit("/")
  tab.click("Workshop")
  tab
}

fn tall_corridor() -> Draft {
  var draft = corridor("rrll")
  draft.design.decks.rows += List.filled(3, List.filled(5, false))
  draft
}

fn choose(tab: BrowserTab, tool: Str) { place(tab, tool, []) }

// In the board's drawing, the middle of Square(x, y) is at 100 times x and y.
fn spread(tab: BrowserTab, y: F64) {
  before = tab.bounding_box(drawing)
  tab.finger_down(drawing, 100.0, y)
  tab.finger_down(drawing, 300.0, y, finger: 2)
  tab.finger_move(drawing, 0.0, y)
  tab.finger_move(drawing, 400.0, y, finger: 2)
  expect tab.bounding_box(drawing).width > 1.5 * before.width
  tab.finger_up()
  tab.finger_up(finger: 2)
}

test "a drag by mouse or finger lays a room, as one edit" {
  tab = open_workshop()
  if each(true, false) {
    tab.drag(square(3, 2), square(1, 1))
  } else {
    tab.finger_down(drawing, 300.0, 200.0)
    tab.finger_move(drawing, 100.0, 100.0)
    tab.finger_up()
  }

  expect saved_draft(tab).design.decks.squares()
    == [1, 2].flat_map(y => [1, 2, 3].map(x => Square(x, y)))

  tab.tap("Tree")
  tab.tap(square(2, 1))
  expect tab.count(css(".board .tree")) == 1
  for _ in 0..2 { tab.click("Undo") }
  expect saved_draft(tab) == Draft.blank() and tab.is_disabled("Undo")
}

test "a pinch zooms and edits nothing, and one finger still drags" {
  tab = open_on_phone(tall_corridor())
  spread(tab, 200.0)
  expect saved_draft(tab) == tall_corridor()
  choose(tab, "Space")
  spread(tab, 0.0)
  expect saved_draft(tab) == tall_corridor() and tab.is_disabled("Undo")
  expect text_of(tab, ".verdict") == "It can be shared, with par 4."

  choose(tab, "Deck")
  tab.finger_down(drawing, 100.0, 200.0)
  tab.finger_move(drawing, 300.0, 200.0)
  tab.finger_up()
  expect saved_draft(tab).design.decks.squares()[5..] == [1, 2, 3].map(x => Square(x, 2))
}

fn deck_count(tab: BrowserTab) -> Int { saved_draft(tab).design.decks.squares().size }
fn tool_in_hand(tab: BrowserTab) -> Text { tab.name_of(css(".palette [aria-pressed=true]")) }

test "a drag finishes with the tool that began it, and a key only chooses the next" {
  (first, key, next, count) = each(("Deck", "c", "Castor", 17), ("Space", "d", "Deck", 5))
  tab = open_workshop()
  tab.drag(square(0, 0), square(2, 2))
  choose(tab, first)
  tab.point_at(drawing, 100.0, 100.0)
  tab.pointer_down()
  tab.point_at(drawing, 400.0, 300.0)
  tab.press(key)
  tab.point_at(drawing, 401.0, 300.0)
  tab.pointer_up()
  expect deck_count(tab) == count and saved_draft(tab).design.castor is none
  expect tool_in_hand(tab) == next
  tab.click("Undo")
  expect deck_count(tab) == 9
}

test "a right click lays nothing, and a drag may end off the board or back where it began" {
  tab = open_workshop()
  tab.resize(1280, 800)
  tab.right_click(square(4, 1))
  expect tab.count(css(".board .tile")) == 0 and tab.is_disabled("Undo")

  tab.point_at(drawing, 400.0, 100.0)
  tab.pointer_down()
  tab.point_at(drawing, 760.0, 200.0)
  tab.pointer_up()
  room = [1, 2].flat_map(y => [4, 5, 6].map(x => Square(x, y)))
  expect saved_draft(tab).design.decks.squares() == room

  tab.point_at(drawing, 0.0, 0.0)
  tab.pointer_down()
  tab.point_at(drawing, 200.0, 200.0)
  expect tab.count(css(".board .tile")) == room.size + 9
  tab.point_at(drawing, 0.0, 0.0)
  tab.pointer_up()
  expect saved_draft(tab).design.decks.squares() == [Square(0, 0)] + room
}

// Presses a share of the way across a square. The slip is a pixel of the window, since the board
// may move.
fn click_with_a_slip(tab: BrowserTab, target: Square, across: F64 = 0.5) {
  box = tab.bounding_box(css(".target[data-square='{target.x},{target.y}']"))
  page = tab.bounding_box(css("html"))
  (x, y) = (box.x - page.x + across * box.width, box.y - page.y + box.height / 2.0)
  tab.point_at(css("html"), x, y)
  tab.pointer_down()
  tab.point_at(css("html"), x + 1.0, y)
  tab.pointer_up()
}

fn size_and_deck(tab: BrowserTab) -> (Int, Int, List<Square>) {
  decks = saved_draft(tab).design.decks
  (decks.width(), decks.height(), decks.squares())
}

test "a click that ends an entry resizes the board, and lays only the square that was pressed" {
  (field, typed, columns, rows) = each(("Columns", "10", 10, 5), ("Rows", "8", 7, 8))
  tab = open_workshop()
  tab.type(field, typed)
  click_with_a_slip(tab, Square(5, 2), across: each(0.5, 0.995))
  expect size_and_deck(tab) == (columns, rows, [Square(5, 2)])
  tab.click("Undo")
  expect size_and_deck(tab) == (columns, rows, [])
  tab.click("Undo")
  expect saved_draft(tab) == Draft.blank()
}

test "a click on a square that its own resize removes does nothing more" {
  tab = open_workshop()
  choose(tab, each("Deck", "Castor"))
  tab.type("Columns", "3")
  click_with_a_slip(tab, Square(5, 2))
  expect size_and_deck(tab) == (3, 5, []) and tab.count(css(".complaint")) == 0

  // Nor does the press linger, to be shown under the mouse once the square is back.
  tab.click("Undo")
  tab.hover(square(1, 1))
  expect saved_draft(tab) == Draft.blank() and tab.count(css(".board .tile")) == 0
}

test "a tap that ends an entry lays its square, though the board leaves the finger" {
  tab = open_on_phone(Draft.blank())
  tab.type("Columns", "10")
  tab.tap(square(5, 4))
  expect size_and_deck(tab) == (10, 5, [Square(5, 4)]) and tool_in_hand(tab) == "Deck"
  tab.click("Undo")
  expect size_and_deck(tab) == (10, 5, [])
}

test "a finger that wanders inside a square lays it, while a field has the focus" {
  tab = open_on_phone(Draft.blank())
  tab.focus("Columns")
  tab.finger_down(drawing, 160.0, 200.0)
  tab.finger_move(drawing, 240.0, 200.0)
  tab.finger_up()
  wait(1s)
  expect size_and_deck(tab) == (7, 5, [Square(2, 2)])
}

// Deck and Space each have something to change in any room of this.
fn patchwork() -> Draft {
  start = sketch(
    """
      B~.~.~.
      ~.~.~.~
      .~o~.~.
      ~.~.~.~
      .~.~.~.
      """,
    gap: 1,
  )

  Draft { title: "Patchwork", design: Design.copy_of(start) }
}

type Column = Int where 0 <= it < 7
type Row = Int where 0 <= it < 5
type Columns = Int where 1 <= it <= 10
type Rows = Int where 1 <= it <= 8
data Spot { x: Column, y: Row }

// Deck and Space are drawn as often as all the other tools together.
type InHand = deck | space | other(Tool)

// A second finger lands on the board or above it, and before the first or just before that lifts.
// A tool's key is pressed before the pointer moves, or after. A size is typed without Enter.
type Upset =
  | nothing
  | second_finger(is_early: Bool, is_on_board: Bool)
  | key(is_early: Bool, next: InHand)
  | columns(Columns)
  | rows(Rows)

// With no `to`, it's a click or a tap.
data Gesture { is_touch: Bool, in_hand: InHand, from: Spot, to: Spot?, upset: Upset }

fn Spot.square(self) -> Square { Square(@x, @y) }

fn InHand.tool(self) -> Tool {
  match self {
    :deck => :deck
    :space => :space
    :other(tool) => tool
  }
}

// What the maker meant by it.
fn Gesture.meaning(self) -> Edit? {
  (tool, from, to) = (@in_hand.tool(), @from.square(), (@to else @from).square())
  if @upset is :second_finger(_, _) { return none }
  if tool is :deck | :space { return :lay(tool == :deck, from, to) }

  // With any other tool, a finger that moves scrolls the page.
  if @is_touch and from != to { none } else { :use(tool, from) }
}

// The edits in order. A finger that moves leaves the field its focus, so the entry ends later.
fn Gesture.edits(self) -> List<Edit> {
  meant = [@meaning()].filter_map(it => it)
  (columns, rows) = match @upset {
    :columns(columns) => (Int(columns), 5)
    :rows(rows) => (7, Int(rows))
    else => return meant
  }

  resize = Edit.resize(columns, rows)
  if @is_touch and (@to else @from) != @from { return meant + [resize] }
  if @from.x < columns and @from.y < rows { [resize] + meant } else { [resize] }
}

fn land_second_finger(tab: BrowserTab, is_on_board: Bool) {
  if is_on_board {
    tab.finger_down(drawing, 340.0, 240.0, finger: 2)
  } else {
    tab.finger_down(css("main h2"), 10.0, 10.0, finger: 2)
  }
}

fn make(tab: BrowserTab, gesture: Gesture) {
  if gesture.upset is :columns(columns) { tab.type("Columns", "{columns}") }
  if gesture.upset is :rows(rows) { tab.type("Rows", "{rows}") }
  if not gesture.is_touch and gesture.to is none and gesture.upset is not :key(_, _) {
    return click_with_a_slip(tab, gesture.from.square())
  }

  (x, y) = (F64(gesture.from.x) * 100.0, F64(gesture.from.y) * 100.0)
  if gesture.upset is :second_finger(true, is_on_board) { land_second_finger(tab, is_on_board) }
  if gesture.is_touch {
    tab.finger_down(drawing, x, y)
  } else {
    tab.point_at(drawing, x, y)
    tab.pointer_down()
  }

  if gesture.upset is :key(true, next) { tab.press(keyboard.key_for(next.tool())) }
  if gesture.to is some(to) {
    // A square that a resize has just removed may be off the screen.
    decks = saved_draft(tab).design.decks
    to_x = F64(min(to.x, decks.width() - 1)) * 100.0
    to_y = F64(min(to.y, decks.height() - 1)) * 100.0
    if gesture.is_touch {
      tab.finger_move(drawing, to_x, to_y)
    } else {
      // It goes the long way round, in case the board has brought `to` under it.
      tab.point_at(css("html"), 1.0, 1.0)
      tab.point_at(drawing, to_x, to_y)
    }
  }

  if gesture.upset is :key(false, next) { tab.press(keyboard.key_for(next.tool())) }
  if gesture.upset is :second_finger(false, is_on_board) { land_second_finger(tab, is_on_board) }
  if gesture.is_touch { tab.finger_up() } else { tab.pointer_up() }
  if gesture.upset is :second_finger(_, _) { tab.finger_up(finger: 2) }
}

fn expect_what_was_meant(gesture: Gesture) {
  tab = if gesture.is_touch { open_on_phone(patchwork()) } else { open_with(patchwork()) }
  choose(tab, gesture.in_hand.tool().label)
  make(tab, gesture)
  if gesture.upset is :key(_, next) { expect tool_in_hand(tab) == next.tool().label }
  tab.focus("Undo")

  var meant = patchwork(), earlier = List<Draft>()
  for change in gesture.edits() {
    before = copy meant
    expect meant.apply(change)
    if meant != before { earlier.push(before) }
  }

  expect saved_draft(tab) == meant
  for draft in reverse earlier {
    tab.press("enter")
    expect saved_draft(tab) == draft
  }

  expect tab.is_disabled("Undo")
}

test "a click, drag or touch makes the one edit that was meant, or none" (drawn: Gesture) {
  set_time_limit(20m)
  is_touch = drawn.is_touch or drawn.upset is :second_finger(_, _)
  expect_what_was_meant(Gesture { ..drawn, is_touch })
}
