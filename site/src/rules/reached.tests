import ./examples { clockwork, corridor, largest }
import ./journey { Ages }
import ./sketch { route, sketch }

fn corridor_aged(castor: u8, pollux: u8) -> Draft {
  Draft { ..corridor(""), design: Design { ..corridor().design, ages: Ages { castor, pollux } } }
}

test "the route replaces the old solution, even a shorter one, whichever twin is older" {
  (letters, gap) = each(("rrRR", 2), ("RRrr", -2), ("rrrlll", 4), ("rrRRrR", 3))
  expect with_gap(corridor("rrll"), gap, route(letters)).draft == corridor(letters, gap: gap)
}

test "everything else stays as it was built, and not as the route left it" {
  built = each(clockwork(), largest())
  unsolved = Draft { ..built, design: Design { ..built.design, gap: 0 }, solution: [] }
  expect with_gap(unsolved, built.design.gap, built.solution).draft == built
}

test "the solution ends at the first meeting with that gap" {
  expect with_gap(corridor(), 3, route("rrRRLlLl")).draft == corridor("rrRRLl", gap: 3)
}

test "a gap of 99 can be used either way, and one of 100 can't" {
  expect with_gap(corridor_aged(97, 0), 99, route("rrRR")).par() == 4
  expect with_gap(corridor_aged(0, 97), -99, route("RRrr")).par() == 4
  expect with_gap(corridor_aged(98, 0), 100, route("rrRR")) fails Obstacle.too_wide
  expect with_gap(corridor_aged(0, 98), -100, route("RRrr")) fails Obstacle.too_wide
}

test "a route of 201 moves is too long, even if the twins met at that gap before" {
  level = Draft { ..corridor(""), design: Design.copy_of(sketch("CP.", gap: 1)) }
  letters = each("{"rl".repeat(100)}l", "l{"rl".repeat(100)}")
  expect with_gap(level, 0, route(letters)) fails Obstacle.too_long
}

test "twins who start together can't use the gap that they start with" {
  expect with_gap(corridor(), 0, route("rl")) fails Obstacle.starts_reunited
  expect with_gap(corridor_aged(0, 5), -5, route("rl")) fails Obstacle.starts_reunited
}

test "a route that doesn't reach the gap on this draft is refused" {
  expect with_gap(corridor(), 2, route(each("", "rr", "u", "RRrr"))) fails Obstacle.outdated
  expect with_gap(Draft.blank(), 2, route("rrRR")) fails Obstacle.outdated
}
