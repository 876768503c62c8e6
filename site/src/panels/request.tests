import test_tabs { css }
import ../helpers { follow_tour, is_drawn_at, open_puzzle, play, text_of, tours }

with test_tabs

test "the request names the twin who is to be older" {
  tab = open_puzzle(1)
  expect text_of(tab, ".request") == "Meet with Castor 4 ticks older"
  tab.click("Puzzle 2")
  expect text_of(tab, ".request") == "Meet with Pollux 6 ticks older"
  tab.click("Puzzle 3")
  expect text_of(tab, ".request") == "Meet with both the same age"
  expect text_of(tab, ".age") == "12 | 0"
}

test "the ages and the advice follow the moves, up to the gap and past it" {
  tab = open_puzzle(1)
  play(tab, "rr")
  expect text_of(tab, ".age") == "8 | 5"
  expect text_of(tab, ".twins small") == "rate here: 4 | rate here: 2"
  expect text_of(tab, ".advice") == "Castor has to gain 1 tick on Pollux."
  play(tab, "l")
  expect text_of(tab, ".advice") == "The gap is exact. Keep it so until they meet."
  play(tab, "r")
  expect text_of(tab, ".advice") == "Pollux has to gain 2 ticks on Castor."
}

test "a refused move takes no time" {
  tab = open_puzzle(1)
  play(tab, "lll")
  expect text_of(tab, ".age") == "4 | 4"
}

test "a twin's card selects him" {
  tab = open_puzzle(1)
  tab.click(css(".twins button.castor"))
  tab.press("down")
  expect is_drawn_at(tab, "castor", 1, 3) and is_drawn_at(tab, "pollux", 1, 2)
}

test "each card has its own twin's age and rate, at every move of every tour" {
  set_time_limit(120s)
  follow_tour(each(0..tours.size), (tab, journey) => {
    world = journey.world
    for (who, name) in [(Who.castor, "Castor"), (:pollux, "Pollux")] {
      twin = world.twin(who)
      expect text_of(tab, ".twins .{who.name} :is(.name, .age, small)")
        == "{name} | {twin.clock} | rate here: {world.rate_at(twin.square)}"
    }

    expect tab.count(css(".advice.exact")) == Int(world.gap() == world.requested_gap)
  })
}
