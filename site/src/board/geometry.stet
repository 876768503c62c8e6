// Where squares are in the board's drawing.
import ../rules/grid { Square }

pub const square_size = 100

// Draws its children around the middle of a square, and slides them when the square changes.
pub view At(square: Square, children: view(), ...g) {
  <g style.transform="translate({square.x * square_size}px, {square.y * square_size}px)" ...>
    children()
  </g>
}
