import test_tabs { BrowserTab, css }
import ../helpers { follow_tour, open_muted, play, text_of, tours }
import ../rules/machines { Shuttle }

with test_tabs

test "the board shows the world as it is, at every move of every tour" {
  set_time_limit(5m)
  follow_tour(each(0..tours.size), (tab, journey) => {
    expect_rates(tab, journey.world)
    expect_pieces(tab, journey.world)
    expect_countdowns(tab, journey.world)
    expect_arrows_and_gains(tab, journey)
  })
}

test "a star slows the squares of a shuttle's track" {
  expect text_of(open_muted(12), ".track .rate") == "2 | 3 | 4"
}

test "two gates count down separately" {
  tab = open_muted(11)
  play(tab, "L")
  expect text_of(tab, "{at(Square(3, 1))} .countdown") == "3"
  expect text_of(tab, "{at(Square(5, 1))} .countdown") == "5"
}

test "machines are lettered only where there are several of a kind" {
  tab = open_muted(11)
  expect text_of(tab, "{at(Square(3, 1))} .letter") == "A"
  expect text_of(tab, "{at(Square(5, 1))} .letter") == "B"
  tab.click("Puzzle 9")
  play(tab, "D")
  expect text_of(tab, "{at(Square(4, 1))} .letter") == "A"
  expect text_of(tab, "{at(Square(6, 1))} .letter") == "B"
  tab.click("Puzzle 12")
  expect text_of(tab, ".letter") == ""
}

test "a shuttle turns round at each end of its track" {
  tab = open_muted(6)
  expect pointing(tab, Square(5, 1)) == :left
  play(tab, "L")
  expect pointing(tab, Square(4, 1)) == :left
  play(tab, "R")
  expect pointing(tab, Square(3, 1)) == :right
}

// A selector for whatever is drawn on a square.
fn at(square: Square) -> Text {
  ".board [style*='translate({square.x * 100}px, {square.y * 100}px)']"
}

// The page has one match for each of `selectors`, and nothing else of that kind.
fn has_just(tab: BrowserTab, kind: Str, selectors: [Text]) -> Bool {
  tab.count(css(".board {kind}")) == selectors.size
    and (selectors.is_empty() or tab.count(css(selectors.join(", "))) == selectors.size)
}

fn class_if(name: Str, is_on: Bool) -> Text {
  if is_on { ".{name}" } else { ":not(.{name})" }
}

// Every square of deck and track shows its rate.
fn expect_rates(tab: BrowserTab, world: World) {
  squares = world.decks.squares() + world.shuttles.flat_map(shuttle => shuttle.track())
  tiles = squares.map(it => {
    track = class_if("track", not world.decks.has(it))
    "{at(it)}[data-square='{it.x},{it.y}'] .rate-{world.rate_at(it)}{track}"
  })

  expect has_just(tab, ".tile", tiles)
  for rate in 0..=4 {
    expect tab.count(css(".board .rate-{rate} .rate", text: "{rate}"))
      == squares.count(it => world.rate_at(it) == rate)
  }
}

// Every piece is drawn where it is, and as it is.
fn expect_pieces(tab: BrowserTab, world: World) {
  expect has_just(tab, ".star", world.stars.map(it => "{at(it.square)} .star.{it.kind.name}"))

  gates = world.gates.map(it => "{at(it.square)} .gate{class_if("open", it.is_open())}")
  expect has_just(tab, ".gate", gates)

  trees = world.trees.map(it => "{at(it.square)} .tree{class_if("ripe", it.is_ripe())}")
  expect has_just(tab, ".tree", trees)
  expect has_just(tab, ".shuttle", world.shuttles.map(it => "{at(it.square())} .shuttle"))
  for shuttle in world.shuttles {
    expect shuttle.square().toward(pointing(tab, shuttle.square())) == next_stop(shuttle)
  }

  for who in Who.all {
    twin = world.twin(who)
    expect has_just(tab, ".twin.{who.name}", ["{at(twin.square)} .twin.{who.name}"])
    expect tab.count(css(".board .twin.{who.name} .fruit")) == Int(twin.is_strong)
  }
}

fn next_stop(shuttle: Shuttle) -> Square {
  Shuttle { ..shuttle, clock: shuttle.clock + shuttle.pace }.square()
}

// A shuttle is drawn nose up, and then turned clockwise.
fn pointing(tab: BrowserTab, square: Square) -> Direction {
  style = tab.attribute(css("{at(square)} .shuttle"), "style") else panic("it has no style")
  turn = style.cut_text("rotate(").1?.cut_text("deg").0
  degrees = turn?.to_int() else panic("it isn't turned")
  expect degrees % 90 == 0
  [Direction.up, :right, :down, :left][(degrees / 90).floor_mod(4)]
}

// Each machine has its own countdown, until it has nothing left to do.
fn expect_countdowns(tab: BrowserTab, world: World) {
  countdowns = world.gates.map(it => (it.square, Int(it.ticks_to_change())))
    + world.shuttles.map(it => (it.square(), Int(it.ticks_to_advance())))
    + world.trees.filter(it => not it.is_ripe()).map(it => (it.square, Int(it.ticks_to_ripen())))

  expect tab.count(css(".board .countdown")) == countdowns.size
  for (square, ticks) in countdowns { expect text_of(tab, "{at(square)} .countdown") == "{ticks}" }
}

// The arrows are the selected twin's lawful moves, and each gain floats from its twin.
fn expect_arrows_and_gains(tab: BrowserTab, journey: Journey) {
  world = journey.world
  last = journey.steps.last() else return
  for who in Who.all {
    expect text_of(tab, "{at(world.twin(who).square)} .gain.{who.name}")
      == "+{journey.last_gain(who)}"
  }

  who = last.move.who
  cursor = "{at(world.twin(who).square)}.cursor.{who.name}"
  arrows = [(Direction.up, 0), (:right, 90), (:down, 180), (:left, 270)]
    .filter(((direction, _)) => moves.play(world, Move { who, direction }) is not none)
    .map(((_, degrees)) => "{cursor} [transform='rotate({degrees})']")

  expect has_just(tab, "[data-arrow]", if world.is_reunion() { [] } else { arrows })
}
