// Where squares are, and which way things point, in the board's drawing.
import ../rules/grid { Direction, Square }

pub const square_size = 100

// How far to turn a shape that's drawn pointing up, clockwise.
pub table degrees(direction: Direction) -> Int {
  :up    => 0
  :right => 90
  :down  => 180
  :left  => 270
}

// Draws its children around the middle of a square, and slides them when the square changes.
pub view At(square: Square, children: view(), ...g) {
  <g style.transform="translate({square.x * square_size}px, {square.y * square_size}px)" ...>
    children()
  </g>
}
