// The puzzle, seen from above.
import ../rules/grid { Direction, Square }
import ../rules/moves { Move }
import ../rules/world { Who, World }
import ./geometry { At, square_size }
import ./star { StarSprite }
import ./tile { Tile }
import ./twin { TwinSprite }

const margin = 12

pub view Board(world: World, selected: Who, on.pick: Square) {
  tracks = world.shuttles.flat_map(shuttle => shuttle.track())
  corner = -square_size / 2 - margin
  width = world.decks.width() * square_size + 2 * margin
  height = world.decks.height() * square_size + 2 * margin

  <svg
    class="board"
    viewBox="{corner} {corner} {width} {height}"
    role="group"
    aria-label="The board"
  >
    for square in world.decks.squares() + tracks key (square.x, square.y) {
      <At square={square} data-square="{square.x},{square.y}" on.click={on.pick(square)}>
        <Tile rate={world.rate_at(square)} is_deck={world.decks.has(square)}/>
      </At>
    }
    <g class="pieces">
      for i, star in world.stars key i {
        <At square={star.square} data-piece="star">
          <StarSprite kind={star.kind} clock={star.clock}/>
        </At>
      }
      for who in Who.all { <PlacedTwin world={world} who={who}/> }
      if not world.is_reunion() { <Cursor world={world} who={selected}/> }
    </g>
  </svg>
}

view PlacedTwin(world: World, who: Who) {
  <At square={world.twin(who).square} data-piece={who.name}>
    <g class="stance {who.name}" class.sharing={world.are_together()}>
      <TwinSprite who={who} twin={world.twin(who)}/>
    </g>
  </At>
}

// Frames the selected twin, and points each way that he can go.
view Cursor(world: World, who: Who) {
  <At square={world.twin(who).square} class="cursor {who.name}">
    <rect x="-48" y="-48" width="96" height="96" rx="15"/>
    for direction in Direction.all if moves.refusal(world, Move { who, direction }) is none {
      <path
        data-arrow={direction.name}
        d="M-11 -54L0 -67L11 -54Z"
        transform="rotate({90 * Int(direction)})"
      />
    }
  </At>
}
