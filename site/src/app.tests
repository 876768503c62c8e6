import test_tabs { css, open_tab, wait }
import ./helpers { is_drawn_at, news, open_muted, open_puzzle, play, rates_in_row, square, text_of }
import ./rules/design { Design }
import ./rules/draft { Draft }
import ./rules/sketch { route, sketch }

with test_tabs

test "README.md's first example runs as shown" {
  tab = open_tab("/")
  for key in "right right left left".words() { tab.press(key) }
  expect text_of(tab, ".age") == "16 | 12" and news(tab) == "Reunited, with Castor 4 ticks older!"
}

test "README.md's second example runs as shown" {
  tab = helpers.build_corridor()
  tab.click("Try it")
  for key in "x right right left left".words() { tab.press(key) }
  wait(1s)
  expect text_of(tab, ".ages") == "Castor is 16 ticks old, and Pollux is 15."
  tab.click(css("dialog button", text: "Share"))
  tab.click("Copy link")
  friend = open_tab("/#{tab.value("Link").cut('#').1 else ""}", browser: "friend")
  expect text_of(friend, "main h2, .tally") == "Corridor | Move 0 · par 4"
  expect helpers.titles_in(friend) == ["Corridor"]
}

test "each square shows its rate" {
  tab = open_tab("/")
  expect rates_in_row(tab, 0) == "44432"
  expect rates_in_row(tab, 1) == "4443212"
  expect rates_in_row(tab, 2) == "4432101"
}

test "the arrow keys move the selected twin, and both age" {
  tab = open_tab("/")
  tab.press("right")
  expect is_drawn_at(tab, "pollux", 2, 2) and is_drawn_at(tab, "castor", 1, 2)
  expect news(tab) == "Castor aged 4 ticks, and Pollux aged 3."
  expect tab.texts(css(".gain")) == ["+4", "+3"]
  tab.click("Switch twin")
  tab.press("up")
  expect is_drawn_at(tab, "pollux", 2, 2) and is_drawn_at(tab, "castor", 1, 1)
}

test "a click steps to a neighboring square, or selects the other twin" {
  tab = open_tab("/")
  tab.click(square(2, 2))
  tab.click(square(3, 2))
  tab.click(square(4, 3))
  expect news(tab) == "Pollux goes one square at a time: up, down, left or right."
  tab.click(square(1, 2))
  tab.click(square(0, 2))
  expect is_drawn_at(tab, "pollux", 3, 2) and is_drawn_at(tab, "castor", 0, 2)
}

test "a pushed star takes its slow squares along, as far as the edge" {
  tab = open_tab("/")
  play(tab, "rrrr")
  expect is_drawn_at(tab, "star", 6, 2) and rates_in_row(tab, 2) == "4443210"
  expect tab.count(css("[data-arrow]")) == 3 and tab.count(css("[data-arrow=right]")) == 0
  play(tab, "r")
  expect news(tab) == "A star needs a bare square to slide onto."

  // The refused move isn't a step to undo.
  tab.click("Undo")
  expect is_drawn_at(tab, "star", 5, 2) and rates_in_row(tab, 2) == "4432101"
}

test "a step into empty space is refused, and the complaint lapses with the next move" {
  tab = open_muted(1)
  play(tab, "ll")
  expect news(tab) == "There's nothing to stand on there."
  play(tab, "u")
  expect news(tab) == "Castor aged 4 ticks, and Pollux aged 4."
}

test "a meeting with the wrong twin older doesn't count" {
  tab = open_tab("/")
  play(tab, "RRLL")
  expect news(tab) == "They've met with Pollux 4 ticks older, but they need Castor 4 ticks older."
}

test "starting over can be undone, even if it was pressed twice" {
  tab = open_tab("/")
  expect tab.is_disabled("Undo") and tab.is_disabled("Start over")
  play(tab, "rr")
  tab.click("Start over")
  tab.press("r")
  expect is_drawn_at(tab, "pollux", 1, 2)
  tab.press("z")
  expect is_drawn_at(tab, "pollux", 3, 2)
}

test "an undone move can be redone until another is made" {
  tab = open_tab("/")
  play(tab, "rr")
  tab.press("z")
  tab.press("y")
  expect is_drawn_at(tab, "pollux", 3, 2)
  tab.press("z")
  play(tab, "u")
  expect tab.is_disabled("Redo") and is_drawn_at(tab, "pollux", 2, 1)
}

test "the largest puzzle fits a small phone" {
  tab = open_puzzle(12)
  tab.resize(340, 700)
  expect not tab.overflows_horizontally(css("html, .page"))
  expect tab.bounding_box(square(0, 5)).width >= 30.0
}

test "a reunion at the board's edge doesn't widen a phone's page" {
  tab = helpers.open_link(Draft {
    title: "Edge",
    design: Design.copy_of(sketch("CP")),
    solution: route("R"),
  })

  tab.resize(340, 700)
  play(tab, "R")
  wait(1s)
  expect not tab.overflows_horizontally(css("html"))
}

test "the board and its buttons fit a short window" {
  tab = open_puzzle(12)
  tab.resize(each(1366, 1170, 970), 650)
  button = tab.bounding_box("Undo")
  expect button.y + button.height <= 650.0
}

test "random clicks and reloads break nothing" {
  set_time_limit(120s)
  tab = open_puzzle(each(1, 6, 9))
  tab.run_random_steps(60)
}
