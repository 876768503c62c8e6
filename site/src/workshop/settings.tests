import test_tabs { css }
import ../helpers {
  build_clockwork, field, new_draft, open_with, open_workshop, place, play, saved_draft, set,
  text_of,
}
import ../rules/examples { clockwork, corridor }

with test_tabs

test "every field sets its own number, and shows it after a reload" {
  tab = build_clockwork()
  tab.reload()
  expect saved_draft(tab) == Draft { ..clockwork(), solution: [] }
  for (target, shown) in [
    ("Title", "Clockwork"), ("Columns", "9"), ("Rows", "1"), ("Castor older by", "7"),
    ("Castor's age", "5"), ("Pollux's age", "0"), ("Shut for", "6"), ("Open for", "4"),
    ("Reach", "1"), ("Pace", "4"), ("Ripens at", "9"),
  ] {
    expect tab.value(target) == shown
  }

  expect ["Gate", "Shuttle", "Tree"].map(it => tab.value(field(it, "Clock"))) == ["2", "4", "1"]

  for (target, typed) in [("Pollux's age", "3"), ("Open for", "24"), ("Pace", "23")] {
    set(tab, target, typed)
  }

  tab.type("Heading", "up")
  built = saved_draft(tab).design
  expect built.ages.pollux == 3 and built.gates[0].open_for == 24 and built.shuttles[0].pace == 23
  expect built.shuttles[0].heading == :up
}

test "a track that reaches the deck is marked there" {
  tab = build_clockwork()
  set(tab, "Reach", "2")
  expect text_of(tab, ".verdict") == "A shuttle's track has to be over empty space."
  expect tab.attribute(css("[data-fault]"), "data-fault") == "3,0"
}

test "each of several gates is set by its letter" {
  tab = open_workshop()
  new_draft(tab, "Copy of Two Locks")
  set(tab, field("Gate B", "Shut for"), "9")
  expect saved_draft(tab).design.gates.map(it => (it.square.x, Int(it.shut_for)))
    == [(3, 6), (5, 9)]
  expect text_of(tab, ".letter") == "A | B"
}

test "a tree keeps its own time when one that's placed before it takes its letter" {
  tab = open_with(corridor(""))
  place(tab, "Tree", [2])
  set(tab, "Ripens at", "5")
  place(tab, "Tree", [1])
  expect text_of(tab, "main .sr-only") == "Column 2, row 1: deck at rate 4, tree."
  expect ["Tree A", "Tree B"].map(it => tab.value(field(it, "Ripens at"))) == ["12", "5"]

  tab.click("Try it")
  play(tab, "rr")
  expect text_of(tab, "li strong, li small")
    == "Fruit A ripens in 4 ticks | clock 8, rate 4 | Fruit B is ripe | clock 6, rate 3"

  expect tab.count(css(".board .twin.pollux .fruit")) == 1
  expect tab.count(css(".board .twin.castor .fruit")) == 0
}

test "an entry that's out of range is turned down, and the field says what it takes" {
  (target, typed, range) = each(
    ("Columns", "11", "1 to 10"),
    ("Rows", "0", "1 to 8"),
    ("Castor older by", "-100", "-99 to 99"),
    ("Castor's age", "-1", "0 to 99"),
    ("Title", "  ", "1 to 40 characters"),
    ("Title", "A title that has forty-one letters in all", "1 to 40 characters"),
  )

  tab = open_workshop()
  before = tab.value(target)
  set(tab, target, typed)
  expect text_of(tab, "label small") == "Use {range}."
  expect tab.value(target) == before and tab.is_disabled("Undo")
}
