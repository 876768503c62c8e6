// Squares, and which of them can be stood on. The top left square is (0, 0).
import bytes { Bytes }
import json { Json }

pub data Square { x: Int, y: Int }
pub Square is Bytes, Json

pub table Direction | dx: Int | dy: Int {
  up                | 0       | -1
  right             | 1       | 0
  down              | 0       | 1
  left              | -1      | 0
}

pub fn Square.new(x: Int, y: Int) -> Square { Square { x, y } }

pub fn Square.toward(self, direction: Direction, steps: Int = 1) -> Square {
  claim match direction {
    :up => result.x == @x and result.y == @y - steps
    :right => result.x == @x + steps and result.y == @y
    :down => result.x == @x and result.y == @y + steps
    :left => result.x == @x - steps and result.y == @y
  }

  Square(@x + direction.dx * steps, @y + direction.dy * steps)
}

// Distance is counted in steps, and there are no diagonal ones.
pub fn Square.steps_to(self, other: Square) -> Int { (@x - other.x).abs() + (@y - other.y).abs() }

// A key that sorts squares by row, and then by column.
pub fn Square.reading_order(self) -> (Int, Int) { (@y, @x) }

// The decks are the squares that twins and stars rest on. Everything else is empty space.
pub data Decks { rows: List<List<Bool>> }
pub Decks is Bytes, Json

pub fn Decks.has(self, square: Square) -> Bool {
  spec is_on_map = 0 <= square.y < @rows.size and 0 <= square.x < @rows[square.y].size
  claim result == (is_on_map and @rows[square.y][square.x])

  row = @rows.get(square.y) else return false
  row.get(square.x) else false
}

pub fn Decks.width(self) -> Int { @rows.map(row => row.size).max() else 0 }
pub fn Decks.height(self) -> Int { @rows.size }

// Lists the squares in reading order.
pub fn Decks.squares(self) -> List<Square> {
  var squares = List<Square>()
  for y, row in @rows {
    for x, is_deck in row {
      if is_deck { squares.push(Square(x, y)) }
    }
  }

  squares
}
