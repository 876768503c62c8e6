import test_tabs { BrowserTab, css }
import ../helpers { follow_tour, is_drawn_at, news, open_muted, open_puzzle, play, text_of, tours }
import ../rules/grid { Square }

with test_tabs

test "a gate counts down, opens and lets a twin in" {
  tab = open_puzzle(4)
  play(tab, "rrr")
  expect news(tab) == "That gate is shut until its own clock opens it."
  expect text_of(tab, "li strong, li small") == "Gate opens in 6 ticks | clock 6, rate 3"
  expect text_of(tab, ".countdown") == "6" and tab.count(css(".board .gate.open")) == 0
  expect tab.count(css(".strip span")) == 20 and tab.count(css(".strip .ready")) == 8
  expect tab.count(css(".strip .now:nth-child(7)")) == 1

  play(tab, "UD")
  expect text_of(tab, "li strong") == "Gate shuts in 8 ticks"
  expect tab.count(css(".board .gate.open")) == 1 and tab.count(css(".strip .ready.now")) == 1
  play(tab, "r")
  expect is_drawn_at(tab, "pollux", 4, 2)
}

test "a gate where time has stopped waits until a star is pushed away" {
  tab = open_puzzle(5)
  play(tab, "rlrlR")
  expect text_of(tab, "li strong, li small") == "Gate opens in 4 ticks | clock 0, rate 0"
  play(tab, "R")
  expect text_of(tab, "li strong, li small") == "Gate opens in 3 ticks | clock 1, rate 1"
}

test "a shuttle carries one twin while the other walks" {
  tab = open_puzzle(6)
  expect text_of(tab, ".track .rate") == "4 | 4 | 4"
  play(tab, "RuR")
  expect is_drawn_at(tab, "castor", 4, 1) and is_drawn_at(tab, "shuttle", 4, 1)
  expect news(tab) == "Castor can't step anywhere. Move Pollux to pass the time."
  play(tab, "d")
  expect is_drawn_at(tab, "castor", 5, 1) and is_drawn_at(tab, "shuttle", 5, 1)

  // Pollux has pushed the star near the far dock, so the shuttle lingers there.
  play(tab, "R")
  expect text_of(tab, "li strong, li small") == "Shuttle moves in 1 tick | clock 27, rate 3"
  expect text_of(tab, ".countdown") == "1"
}

test "a twin who is under the tree as it ripens gets its fruit" {
  tab = open_puzzle(7)
  play(tab, "RRUU")
  expect text_of(tab, "li strong, li small") == "Fruit ripens in 4 ticks | clock 16, rate 4"
  expect text_of(tab, ".countdown") == "4" and tab.count(css(".board .twin .fruit")) == 0
  play(tab, "u")
  expect text_of(tab, "li strong") == "Fruit is ripe" and text_of(tab, ".countdown") == ""
  expect tab.count(css(".board .twin.castor .fruit")) == 1
  play(tab, "ll")
  expect news(tab) == "Only a twin who has eaten fruit can push a neutron star."
}

test "each strip marks where its machine is in its cycle" {
  tab = open_puzzle(12)
  play(tab, "lrl")
  expect text_of(tab, "li small") == "clock 12, rate 4 | clock 7, rate 3 | clock 12, rate 4"
  for (row, tick) in [(1, 4), (2, 3), (3, 12)] {
    expect tab.count(css("li:nth-child({row}) .now:nth-child({tick + 1})")) == 1
  }
}

test "two gates each have their own rate and countdown" {
  tab = open_muted(11)
  play(tab, "L")
  expect text_of(tab, "li strong") == "Gate A opens in 3 ticks | Gate B opens in 5 ticks"
  expect text_of(tab, "li small") == "clock 3, rate 3 | clock 2, rate 2"
}

// What a row ought to show. Its strip has `waiting` plain marks, and then `ready` green ones.
data Row { news: Text, clock: Int, square: Square, waiting: Int, ready: Int = 1, now: Int }

fn rows_for(world: World) -> List<Row> {
  gates = world.gates.map(gate => Row {
    news: "Gate {if gate.is_open() { "shuts" } else { "opens" }} in {ticks(gate.ticks_to_change())}",
    clock: gate.clock,
    square: gate.square,
    waiting: gate.shut_for,
    ready: gate.open_for,
    now: gate.clock % (gate.shut_for + gate.open_for),
  })

  shuttles = world.shuttles.map(shuttle => Row {
    news: "Shuttle moves in {ticks(shuttle.ticks_to_advance())}",
    clock: shuttle.clock,
    square: shuttle.square(),
    waiting: shuttle.pace,
    now: shuttle.clock % shuttle.pace,
  })

  trees = world.trees.map(tree => Row {
    news: if tree.is_ripe() {
      "Fruit is ripe"
    } else {
      "Fruit ripens in {ticks(tree.ripe_at - tree.clock)}"
    },
    clock: tree.clock,
    square: tree.square,
    waiting: tree.ripe_at,
    now: min(tree.clock, tree.ripe_at),
  })

  with_letters(gates) + with_letters(shuttles) + with_letters(trees)
}

fn with_letters(take rows: List<Row>) -> List<Row> {
  if rows.size == 1 { return rows }
  for i in 0..rows.size {
    (noun, rest) = rows[i].news.cut(' ')
    rows[i].news = "{noun} {["A", "B"][i]} {rest else ""}"
  }

  rows
}

fn expect_rows(tab: BrowserTab, world: World) {
  rows = rows_for(world)
  expect tab.texts(css("li strong")) == rows.map(row => row.news)
  expect tab.texts(css("li small"))
    == rows.map(row => "clock {row.clock}, rate {world.rate_at(row.square)}")

  for i, row in rows {
    strip = "li:nth-child({i + 1}) .strip"
    expect tab.count(css("{strip} span")) == row.waiting + row.ready
    expect tab.count(css("{strip} .ready")) == row.ready
    expect tab.count(css("{strip} .ready:nth-child(n + {row.waiting + 1})")) == row.ready
    expect tab.count(css("{strip} .now")) == 1
    expect tab.count(css("{strip} .now:nth-child({row.now + 1})")) == 1
  }
}

test "each machine has its own row, at every move of every tour" {
  set_time_limit(120s)
  follow_tour(each(0..tours.size), (tab, journey) => expect_rows(tab, journey.world))
}
