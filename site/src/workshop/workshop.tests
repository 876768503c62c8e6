import test_tabs { css }
import ../helpers { new_draft, news, open_link, open_workshop, place, saved_draft, text_of }
import ../rules/examples { corridor }
import ../rules/grid { Square }

with test_tabs

test "rates and faults show while the maker builds" {
  tab = open_workshop()
  expect text_of(tab, ".verdict p") == "Castor isn't on the board. | Pollux isn't on the board."
  place(tab, "Deck", [0, 1, 2, 3])
  place(tab, "Castor", [0])
  place(tab, "Pollux", [1])
  place(tab, "Yellow dwarf", [4])
  expect text_of(tab, ".verdict") == "Twins, stars, gates and trees need deck under them."
  expect tab.attribute(css("[data-fault]"), "data-fault") == "4,0"
  place(tab, "Deck", [4])
  expect text_of(tab, ".board .rate") == "4 | 4 | 3 | 2 | 1"
  expect tab.is_enabled("Try it") and tab.count(css("[data-fault]")) == 0
}

test "the keyboard builds, and moves no twin in the game" {
  tab = open_workshop()
  for key in "left right enter down space c enter right 2 enter z y".words() { tab.press(key) }
  expect saved_draft(tab).design.decks.squares() == [Square(1, 0), Square(1, 1)]
  expect text_of(tab, "main .sr-only") == "Column 3, row 2: empty space, Red giant."
  tab.press("left")
  expect text_of(tab, "main .sr-only") == "Column 2, row 2: deck at rate 1, Castor."
  tab.click("Puzzle 1")
  expect text_of(tab, ".tally") == "Move 0 · par 4"
}

test "a seventh star is refused in a sentence" {
  tab = open_workshop()
  place(tab, "Red giant", [0, 1, 2, 3, 4, 5, 6])
  expect news(tab) == "There's only room for 6 stars and 6 machines."
  expect tab.count(css(".board .star")) == 6
}

test "a made puzzle is copied without its solution, and replacing the draft can be undone" {
  tab = open_link(corridor())
  tab.click("Workshop")
  new_draft(tab, "Copy of Corridor")
  new_draft(tab, "Blank")
  expect tab.count(css(".board .tile")) == 0
  tab.click("Undo")
  tab.reload()
  expect saved_draft(tab) == corridor("")
    and text_of(tab, "main h2, .tally") == "Corridor | Workshop"
}

test "the menu keeps its arrow keys from the board" {
  tab = open_workshop()
  tab.press_in("New draft", "enter")
  for key in ["down", "down", "enter"] { tab.press(key) }
  expect text_of(tab, "main h2") == "Heavy Lifting"
}

test "random clicks, entries and reloads break nothing" {
  set_time_limit(5m)
  tab = open_workshop()
  new_draft(tab, "Copy of Homecoming")
  tab.run_random_steps(60)
}
