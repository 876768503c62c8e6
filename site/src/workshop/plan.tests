import json
import test_tabs { BrowserTab, css, open_blank_tab }
import ../helpers { place, saved_draft, text_of }
import ../rules/draft { Draft }
import ../rules/examples { corridor }
import ../rules/grid { Square }

with test_tabs

const drawing = css("#plan")

fn open_on_phone(draft: Draft) -> BrowserTab {
  tab = open_blank_tab()
  tab.add_touch_screen()
  tab.resize(390, 800)
  tab.store(:local, "twins-out-of-step-draft", json.encode(draft))
  tab.visit("/")
  tab.click("Workshop")
  tab
}

fn tall_corridor() -> Draft {
  var draft = corridor("rrll")
  draft.design.decks.rows += List.filled(3, List.filled(5, false))
  draft
}

fn choose(tab: BrowserTab, tool: Str) { place(tab, tool, []) }

// In the board's drawing, the middle of Square(x, y) is at 100 times x and y.
fn spread(tab: BrowserTab, y: F64) {
  before = tab.bounding_box(drawing)
  tab.finger_down(drawing, 100.0, y)
  tab.finger_down(drawing, 300.0, y, finger: 2)
  tab.finger_move(drawing, 0.0, y)
  tab.finger_move(drawing, 400.0, y, finger: 2)
  expect tab.bounding_box(drawing).width > 1.5 * before.width
  tab.finger_up()
  tab.finger_up(finger: 2)
}

test "a pinch zooms and edits nothing, and one finger still drags" {
  tab = open_on_phone(tall_corridor())
  spread(tab, 200.0)
  expect saved_draft(tab) == tall_corridor()
  choose(tab, "Space")
  spread(tab, 0.0)
  expect saved_draft(tab) == tall_corridor() and tab.is_disabled("Undo")
  expect text_of(tab, ".verdict") == "It can be shared, with par 4."

  choose(tab, "Deck")
  tab.finger_down(drawing, 100.0, 200.0)
  tab.finger_move(drawing, 300.0, 200.0)
  tab.finger_up()
  expect saved_draft(tab).design.decks.squares()[5..] == [1, 2, 3].map(x => Square(x, 2))
}
