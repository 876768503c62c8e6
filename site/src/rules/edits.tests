import ./examples { clockwork, corridor }
import ./sketch { sketch }

fn after(start: Design, changes: [Edit]) -> Design {
  var design = start
  for change in changes { design = edited(design, change) }
  design
}

fn at(tool: Tool, x: Int, y: Int = 0) -> Edit { :use(tool, Square(x, y)) }

test "a corridor is built from a blank, by a drag that may overshoot the board" {
  built = after(Design.blank(), [
    :resize(5, 1), :lay(true, Square(4, 0), Square(-2, 3)), at(:castor, 2), at(:castor, 0),
    at(:pollux, 0), at(:gate, 4), at(:dwarf, 4), :gap(1),
  ])

  expect built == corridor().design
}

test "placing a machine on itself keeps its settings" {
  design = clockwork().design
  expect after(design, [at(:shuttle, 1), at(:gate, 4), at(:tree, 5)]) == design
}

test "removing takes the pieces and leaves the deck" {
  squares = [0, each(1, 2), 4, 5, 6, 8]
  design = clockwork().design
  expect after(design, squares.map(x => at(:remove, x)))
    == Design { decks: design.decks, gap: 7, ages: design.ages }
}

test "shrinking drops what falls outside, and growing adds empty space" {
  design = Design.copy_of(sketch("Co.P\n.O.."))
  expect after(design, [:resize(3, 1), :resize(4, 2)])
    == Design { ..Design.copy_of(sketch("Bo.~\n~~~~")), pollux: none }
}

test "the order of placing makes no difference" (tool: Tool) {
  if tool is :castor | :pollux { return }
  changes: List<Edit> = [at(tool, 3, y: 1), at(tool, 4), at(tool, 0, y: 1)]
  expect after(Design.blank(), changes) == after(Design.blank(), changes.reversed())
  expect after(Design.blank(), changes).is_within_limits()
}
