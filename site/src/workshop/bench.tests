import test_tabs { BrowserTab, open_tab }
import ../helpers { new_draft, open_with, saved_draft, set, shared, text_of, try_out }
import ../rules/examples { corridor }

with test_tabs

fn second_workshop() -> BrowserTab {
  tab = open_tab("/")
  tab.click("Workshop")
  tab
}

test "solving the draft in another tab leaves Undo and Redo, and editing it there ends them" {
  first = open_with(corridor(""))
  new_draft(first, "Copy of The Twin Paradox")
  second = second_workshop()
  try_out(second, "rrll")
  expect first.is_enabled("Undo")
  first.click("Undo")
  expect saved_draft(first) == corridor("")
  first.click("Redo")
  expect text_of(first, "main h2, .verdict") == "The Twin Paradox | It can be shared, with par 4."
  expect shared(first).solution.size == 4
  set(second, "Title", "Hall")
  expect first.is_disabled("Undo")
}
