import test_tabs { css }
import ../helpers { open_puzzle, play, text_of }

with test_tabs

// Four moves span 314 units from 26, and 20 ticks span 110 units up from 118.
test "each line follows its own twin's age" {
  tab = open_puzzle(1)
  play(tab, "rr")
  expect text_of(tab, ".rule-label") == "0 | 5 | 10 | 15 | 20 | 0"
  expect text_of(tab, ".move") == "0 | 1 | 2 | 3 | 4"
  expect tab.attribute(css(".life.castor polyline"), "points") == "26.0,118.0 104.5,96.0 183.0,74.0"
  expect tab.attribute(css(".life.pollux polyline"), "points")
    == "26.0,118.0 104.5,101.5 183.0,90.5"

  tab.click("Undo")
  expect tab.attribute(css(".life.pollux polyline"), "points") == "26.0,118.0 104.5,101.5"
}

// The gaps are 0, 1 and 3, and the requested 4 spans 56 units up from 212.
test "the bars climb toward the requested gap" {
  tab = open_puzzle(1)
  play(tab, "rr")
  expect tab.attribute(css(".gap.castor[x1='104.5']"), "y2") == "198"
  expect tab.attribute(css(".gap.castor[x1='183']"), "y2") == "170"
  expect tab.attribute(css(".goal"), "y1") == "156"
  expect text_of(tab, ".goal-label") == "- - - Castor 4 ticks older"
}

test "a push is marked at its own move" {
  tab = open_puzzle(2)
  play(tab, "RRL")
  expect tab.attribute(css(".push"), "x") == "183"
}

test "pointing at the chart reads out the ages then" {
  tab = open_puzzle(1)
  readout = "figcaption span, figcaption b"
  expect text_of(tab, readout) == "At the start | Castor 0 | Pollux 0"
  play(tab, "rr")
  tab.point_at(css("figure svg"), 105.0, 50.0)
  expect text_of(tab, readout) == "After move 1 | Castor 4 | Pollux 3"
  tab.point_at(css("figure svg"), 330.0, 50.0)
  expect text_of(tab, readout) == "After move 2 | Castor 8 | Pollux 5"
  tab.press("r")
  expect text_of(tab, readout) == "At the start | Castor 0 | Pollux 0"
}
