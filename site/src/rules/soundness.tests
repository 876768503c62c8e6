import ./grid { Direction }
import ./machines { Gate, Shuttle, Tree }
import ./puzzles
import ./sketch { sketch }
import ./world { World }

// Each fault, and the squares that are marked for it.
fn report(start: World) -> Text {
  design = Design.copy_of(start)
  faults(design)
    .flat_map(fault => {
      ["{fault.name}"] + squares_at(design, fault).map(it => "{it.x},{it.y}")
    })
    .join(" ")
}

fn gate(x: Int) -> Gate { Gate { square: Square(x, 0), shut_for: 1, open_for: 1 } }
fn tree(x: Int) -> Tree { Tree { square: Square(x, 0), ripe_at: 1 } }

fn shuttle(x: Int, y: Int, heading: Direction, reach: Int) -> Shuttle {
  Shuttle { dock: Square(x, y), heading, reach, pace: 4 }
}

expect puzzles.all.all(puzzle => report(puzzle.start) == "")
expect faults(Design.blank()) == [:no_castor, :no_pollux]

test "everything but a shuttle needs deck" {
  expect report(sketch("CP~~", gates: [gate(2)], trees: [tree(3)])) == "off_deck 2,0 3,0"
  expect report(World { ..sketch("CPo."), decks: sketch("~~~B").decks }) == "off_deck 2,0 0,0 1,0"
}

test "only the twins may share a square" {
  expect report(sketch("B.", gap: 1)) == ""
  expect report(sketch("CP", trees: [tree(1)])) == "crowded 1,0 1,0"
  expect report(sketch("CPo", gates: [gate(2)])) == "crowded 2,0 2,0"
  expect report(sketch("CP.", gates: [gate(2)], trees: [tree(2)])) == "crowded 2,0 2,0"
}

test "a track stays on the board, over empty space and clear of other tracks" {
  picture = "C~~P\n~~~~"
  expect report(sketch(picture, shuttles: [shuttle(1, 0, :right, 1), shuttle(3, 1, :left, 3)]))
    == ""
  expect report(sketch(picture, shuttles: [shuttle(1, 0, :right, 2)])) == "track_over_deck 3,0"
  expect report(sketch(picture, shuttles: [shuttle(1, 1, each(:up, :down, :left), 2)]))
    == "track_off_board 1,1"
  expect report(sketch(picture, shuttles: [shuttle(2, 0, :down, 1), shuttle(0, 1, :right, 3)]))
    == "tracks_cross 2,1 2,1"
}

test "a start is a reunion only with one square and the exact gap" {
  expect report(sketch("B.", gap: 5, ages: (5, 0))) == "reunited 0,0"
  expect report(sketch("B.", gap: -5, ages: (5, 0))) == ""
  expect report(sketch("CP", gap: 5, ages: (5, 0))) == ""
}
