// Makes a world from a picture of it in text, with one character for each square:
//
//     ~ empty space    C Castor    o a yellow dwarf
//     . bare deck      P Pollux    O a red giant
//                      B both      * a neutron star
import ./gravity { Star, StarKind, Ticks }
import ./grid { Decks, Direction, Square }
import ./machines { Gate, Shuttle, Tree }
import ./moves { Move }
import ./world { Twin, World }

table star_for(symbol: u8) -> StarKind? {
  'o'  => :dwarf
  'O'  => :giant
  '*'  => :neutron
  else => none
}

// `ages` has Castor's age and then Pollux's.
pub fn sketch(
  picture: Str,
  gap: Int = 0,
  ages: (Ticks, Ticks) = (0, 0),
  gates: List<Gate> = [],
  shuttles: List<Shuttle> = [],
  trees: List<Tree> = [],
) -> World {
  rows = picture.lines()
  World {
    decks: Frozen.of(Decks { rows: rows.map(row => row.bytes.map(symbol => symbol != '~')) }),
    castor: Twin { square: find_twin(rows, 'C'), clock: ages.0 },
    pollux: Twin { square: find_twin(rows, 'P'), clock: ages.1 },
    requested_gap: gap,
    stars: find_stars(rows),
    gates,
    shuttles,
    trees,
  }
}

fn find_twin(rows: [Str], initial: u8) -> Square {
  for y, row in rows {
    if row.bytes.find_where(it => it == initial or it == 'B') is some(x) { return Square(x, y) }
  }

  panic("a picture needs both twins")
}

fn find_stars(rows: [Str]) -> List<Star> {
  var stars = List<Star>()
  for y, row in rows {
    for x, symbol in row.bytes {
      if star_for(symbol) is some(kind) { stars.push(Star { kind, square: Square(x, y) }) }
    }
  }

  stars
}

table direction_for(letter: u8) -> Direction? {
  'u' or 'U' => :up
  'r' or 'R' => :right
  'd' or 'D' => :down
  'l' or 'L' => :left
  else       => none
}

// Reads moves that are written as their directions' initials. Capitals are Castor's moves, and
// small letters are Pollux's.
pub fn route(letters: Str) -> List<Move> {
  letters.bytes.map(letter => Move {
    who: if letter is 'A'..='Z' { :castor } else { :pollux },
    direction: direction_for(letter) else panic("that letter isn't a direction"),
  })
}
