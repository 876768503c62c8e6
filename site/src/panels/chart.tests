import test_tabs { BrowserTab, css }
import ../helpers { follow_tour, open_muted, open_puzzle, play, text_of, tours }

with test_tabs

// Four moves span 314 units from 26, and 20 ticks span 110 units up from 118.
test "each line follows its own twin's age" {
  tab = open_puzzle(1)
  play(tab, "rr")
  expect text_of(tab, ".rule-label") == "0 | 5 | 10 | 15 | 20 | 0"
  expect text_of(tab, ".move") == "0 | 1 | 2 | 3 | 4"
  expect tab.attribute(css(".life.castor polyline"), "points") == "26.0,118.0 104.5,96.0 183.0,74.0"
  expect tab.attribute(css(".life.pollux polyline"), "points")
    == "26.0,118.0 104.5,101.5 183.0,90.5"

  tab.click("Undo")
  expect tab.attribute(css(".life.pollux polyline"), "points") == "26.0,118.0 104.5,101.5"
}

// The gaps are 0, 1 and 3, and the requested 4 spans 56 units up from 212.
test "the bars climb toward the requested gap" {
  tab = open_puzzle(1)
  play(tab, "rr")
  expect tab.attribute(css(".gap.castor[x1='104.5']"), "y2") == "198"
  expect tab.attribute(css(".gap.castor[x1='183']"), "y2") == "170"
  expect tab.attribute(css(".goal"), "y1") == "156"
  expect text_of(tab, ".goal-label") == "- - - Castor 4 ticks older"
}

// The gaps are -2, -4 and -5, and the requested -6 spans 56 units down from 156.
test "the bars hang down when Pollux is the older" {
  tab = open_muted(2)
  play(tab, "RRR")
  for (move, end) in [(1, 174.7), (2, 193.3), (3, 202.7)] {
    expect number(tab, "{bar(move)}.pollux", "y1") == 156.0
    expect is_near(number(tab, bar(move), "y2"), end)
  }

  expect number(tab, ".goal", "y1") == 212.0
}

test "a push is marked at its own move" {
  tab = open_puzzle(2)
  play(tab, "RRL")
  expect tab.attribute(css(".push"), "x") == "183"
}

test "each twin's dot sits on his own line, at the move that's pointed at" {
  tab = open_muted(1)
  play(tab, "rr")
  expect dot(tab, :castor) == (183.0, 74.0) and dot(tab, :pollux) == (183.0, 90.5)
  tab.point_at(css("figure svg"), 105.0, 50.0)
  expect dot(tab, :castor) == (104.5, 96.0) and dot(tab, :pollux) == (104.5, 101.5)
  expect number(tab, ".playhead", "x1") == 104.5
}

test "pointing at the chart reads out the ages then" {
  tab = open_puzzle(1)
  readout = "figcaption span, figcaption b"
  expect text_of(tab, readout) == "At the start | Castor 0 | Pollux 0"
  play(tab, "rr")
  tab.point_at(css("figure svg"), 105.0, 50.0)
  expect text_of(tab, readout) == "After move 1 | Castor 4 | Pollux 3"
  tab.point_at(css("figure svg"), 330.0, 50.0)
  expect text_of(tab, readout) == "After move 2 | Castor 8 | Pollux 5"
  tab.press("r")
  expect text_of(tab, readout) == "At the start | Castor 0 | Pollux 0"
}

// The selector for the bar after a move. The bars come straight after the label of their zero line.
fn bar(move: Int) -> Text { ".rule-label{" + .gap".repeat(move + 1)}" }

fn number(tab: BrowserTab, selector: Str, attribute: Str) -> F64 {
  tab.attribute(css(selector), attribute)?.to_float() else panic("that isn't a number")
}

fn dot(tab: BrowserTab, who: Who) -> (F64, F64) {
  (number(tab, ".life.{who.name} circle", "cx"), number(tab, ".life.{who.name} circle", "cy"))
}

// The lines' points are written to one decimal place.
fn is_near(a: F64, b: F64) -> Bool { (a - b).abs() <= 0.051 }

// The highest number that's written along an axis.
fn top_label(tab: BrowserTab, selector: Str) -> F64 {
  F64(tab.texts(css(selector)).filter_map(label => label.to_int()).max() else panic("it has none"))
}

// These read the chart as a player would, by its labels and its zero line, and don't use an Axis.
fn x_of(tab: BrowserTab, move: Int) -> F64 { 26.0 + 314.0 * F64(move) / top_label(tab, ".move") }

fn expect_lines(tab: BrowserTab, lives: [Ages]) {
  top_age = top_label(tab, ".rule-label")
  for who in Who.all {
    drawn = tab.attribute(css(".life.{who.name} polyline"), "points") else panic("it has no line")
    points = drawn.split(' ').list()
    expect points.size == lives.size
    for move, point in points {
      (x, y) = point.cut(',')
      age = F64(lives[move].of(who))
      expect age <= top_age
      expect is_near(x.to_float() else panic("x isn't a number"), x_of(tab, move))
      expect is_near(y?.to_float() else panic("y isn't a number"), 118.0 - 110.0 * age / top_age)
    }
  }
}

// Every bar and the goal are drawn to one scale, upward for Castor, and within their own band.
fn expect_bars(tab: BrowserTab, lives: [Ages], requested: Int) {
  zero = number(tab, ".rule:has(+ .rule-label + .gap)", "y1")
  var ends: List<(Int, F64)> = [(requested, number(tab, ".goal", "y1"))]
  expect tab.count(css(".gap")) == lives.size
  for move, ages in lives {
    gap = ages.castor - ages.pollux
    if gap != 0 {
      expect tab.count(css(bar(move) + if gap > 0 { ".castor" } else { ".pollux" })) == 1
    }

    expect is_near(number(tab, bar(move), "x1"), x_of(tab, move))
    expect number(tab, bar(move), "y1") == zero
    ends.push((gap, number(tab, bar(move), "y2")))
  }

  (widest, widest_end) = ends.max_by(((gap, _)) => gap.abs()) else panic("there's always the goal")
  scale = if widest == 0 { 1.0 } else { (zero - widest_end) / F64(widest) }
  expect scale > 0.0
  for (gap, end) in ends {
    expect is_near(end, zero - scale * F64(gap)) and 156.0 <= end <= 212.0
  }
}

test "the chart has both lives and every push, at the end of every tour" {
  set_time_limit(120s)
  index = each(0..tours.size)
  follow_tour(index, (tab, journey) => {
    if journey.steps.size < tours[index].1.size { return }
    expect_lines(tab, journey.lives)
    expect_bars(tab, journey.lives, journey.world.requested_gap)
    expect tab.count(css(".push")) == journey.steps.count(step => step.is_push)
  })
}
