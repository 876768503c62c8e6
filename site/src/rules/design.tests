import ./puzzles
import ./sketch { sketch }

test "each of the twelve is within the limits, and its copy has the same start" {
  start = puzzles.all[each(0..puzzles.all.size)].start
  expect Design.copy_of(start).is_within_limits() and Design.copy_of(start).start() == start
}

expect Design.blank().is_within_limits() and Design.blank().start() is none

fn one_of_each() -> Design {
  Design.copy_of(
    sketch(
      "B..~~o",
      gates: [Gate { square: Square(1, 0), shut_for: 1, open_for: 1 }],
      shuttles: [Shuttle { dock: Square(3, 0), heading: :right, reach: 1, pace: 4 }],
      trees: [Tree { square: Square(2, 0), ripe_at: 1 }],
    )
  )
}

fn expect_limit(last: Int, beyond: Int, set: fn(edit Design, Int)) {
  var design = one_of_each()
  set(edit design, last)
  expect design.is_within_limits()
  set(edit design, beyond)
  expect not design.is_within_limits()
}

test "each number may reach its limit, and go no further" {
  expect_limit(10, 11, (it, n) => it.decks.rows = [List.filled(n, true)])
  expect_limit(8, 9, (it, n) => it.decks.rows = List.filled(n, List.filled(6, true)))
  expect_limit(99, 100, (it, n) => it.gap = n)
  expect_limit(-99, -100, (it, n) => it.gap = n)
  expect_limit(99, 100, (it, n) => it.ages.castor = n)
  expect_limit(99, 100, (it, n) => it.ages.pollux = n)
  expect_limit(24, 25, (it, n) => it.gates[0].shut_for = n)
  expect_limit(24, 25, (it, n) => it.gates[0].open_for = n)
  expect_limit(99, 100, (it, n) => it.gates[0].clock = n)
  expect_limit(9, 10, (it, n) => it.shuttles[0].reach = n)
  expect_limit(4, 3, (it, n) => it.shuttles[0].pace = n)
  expect_limit(24, 25, (it, n) => it.shuttles[0].pace = n)
  expect_limit(99, 100, (it, n) => it.shuttles[0].clock = n)
  expect_limit(99, 100, (it, n) => it.trees[0].ripe_at = n)
  expect_limit(99, 100, (it, n) => it.trees[0].clock = n)
  expect_limit(0, 1, (it, n) => it.stars[0].clock = n)
  expect_limit(5, 6, (it, n) => it.castor = Square(n, 0))
  expect_limit(0, -1, (it, n) => it.shuttles[0].dock.x = n)
}

test "there may be six stars, and six machines of all kinds together" {
  expect_limit(6, 7, (it, n) => it = Design.copy_of(sketch("B{"o".repeat(n)}")))
  expect_limit(6, 7, (it, n) => {
    it.trees = List.filled_by(n - 2, x => Tree { square: Square(x, 0), ripe_at: 1 })
  })
}

test "rows are of one length, and pieces are in reading order" {
  expect not Design.copy_of(sketch("B..\n..")).is_within_limits()

  var design = Design.copy_of(sketch("B.o\nO.."))
  expect design.is_within_limits()
  design.stars.reverse()
  expect not design.is_within_limits()
}
