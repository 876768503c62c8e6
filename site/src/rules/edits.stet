// What a maker can do to a design.
import ./design { Design }
import ./gravity { Star, StarKind, Ticks }
import ./grid { Decks, Square }
import ./machines { Gate, Shuttle, Tree }
import ./world { Who }

pub table Tool | label: Str {
  deck         | "Deck"
  space        | "Space"
  remove       | "Remove"
  castor       | "Castor"
  pollux       | "Pollux"
  dwarf        | "Yellow dwarf"
  giant        | "Red giant"
  neutron      | "Neutron star"
  gate         | "Gate"
  shuttle      | "Shuttle"
  tree         | "Tree"
}

// These are the tools that can be dragged.
pub fn Tool.is_laying(self) -> Bool { self is :deck | :space }

// `lay` fills the rectangle between two corners. The last three set the machine on that square.
pub type Edit =
  | use(Tool, Square)
  | lay(is_deck: Bool, from: Square, to: Square)
  | resize(columns: Int, rows: Int)
  | gap(Int)
  | age(Who, Ticks)
  | gate(Gate)
  | shuttle(Shuttle)
  | tree(Tree)

pub fn edited(before: Design, change: Edit) -> Design {
  var design = before
  match change {
    :use(tool, square) => use(edit design, tool, square)
    :lay(is_deck, from, to) => lay(edit design, is_deck, from, to)
    :resize(columns, rows) => resize(edit design, columns, rows)
    :gap(gap) => design.gap = gap
    :age(:castor, age) => design.ages.castor = age
    :age(:pollux, age) => design.ages.pollux = age
    :gate(gate) => for edit it in design.gates {
      if it.square == gate.square { it = gate }
    }
    :shuttle(shuttle) => for edit it in design.shuttles {
      if it.dock == shuttle.dock { it = shuttle }
    }
    :tree(tree) => for edit it in design.trees {
      if it.square == tree.square { it = tree }
    }
  }

  design.stars.sort_by(it => it.square.reading_order())
  design.gates.sort_by(it => it.square.reading_order())
  design.shuttles.sort_by(it => it.dock.reading_order())
  design.trees.sort_by(it => it.square.reading_order())
  design
}

// A machine that's already there keeps its settings.
fn use(edit design: Design, tool: Tool, square: Square) {
  match tool {
    :deck | :space => lay(edit design, tool == :deck, square, square)
    :remove => remove(edit design, square)
    :castor => design.castor = square
    :pollux => design.pollux = square
    :dwarf => place_star(edit design, :dwarf, square)
    :giant => place_star(edit design, :giant, square)
    :neutron => place_star(edit design, :neutron, square)
    :gate => if not design.gates.any(it => it.square == square) {
      clear(edit design, it => it == square)
      design.gates.push(Gate { square, shut_for: 8, open_for: 4 })
    }
    :shuttle => if not design.shuttles.any(it => it.dock == square) {
      clear(edit design, it => it == square)
      design.shuttles.push(Shuttle { dock: square, heading: :right, reach: 1, pace: 4 })
    }
    :tree => if not design.trees.any(it => it.square == square) {
      clear(edit design, it => it == square)
      design.trees.push(Tree { square, ripe_at: 12 })
    }
  }
}

fn place_star(edit design: Design, kind: StarKind, square: Square) {
  clear(edit design, it => it == square)
  design.stars.push(Star { kind, square })
}

// A shuttle's clock may start it away from its dock, and it can be removed at either square.
fn remove(edit design: Design, square: Square) {
  clear(edit design, it => it == square)
  clear_twins(edit design, it => it == square)
  design.shuttles.retain(it => it.square() != square)
}

fn clear(edit design: Design, is_cleared: fn(Square) -> Bool) {
  design.stars.retain(it => not is_cleared(it.square))
  design.gates.retain(it => not is_cleared(it.square))
  design.shuttles.retain(it => not is_cleared(it.dock))
  design.trees.retain(it => not is_cleared(it.square))
}

fn clear_twins(edit design: Design, is_cleared: fn(Square) -> Bool) {
  if design.castor is some(square) and is_cleared(square) { design.castor = none }
  if design.pollux is some(square) and is_cleared(square) { design.pollux = none }
}

fn lay(edit design: Design, is_deck: Bool, from: Square, to: Square) {
  for y in min(from.y, to.y)..=max(from.y, to.y) {
    for x in min(from.x, to.x)..=max(from.x, to.x) {
      if design.is_on_board(Square(x, y)) { design.decks.rows[y][x] = is_deck }
    }
  }
}

fn resize(edit design: Design, columns: Int, rows: Int) {
  design.decks = Decks {
    rows: List.filled_by(rows, y => List.filled_by(columns, x => design.decks.has(Square(x, y)))),
  }

  clear(edit design, it => it.x >= columns or it.y >= rows)
  clear_twins(edit design, it => it.x >= columns or it.y >= rows)
}
