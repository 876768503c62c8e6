// The puzzle, seen from above.
import ../rules/world { Who, World }
import ./geometry { At, square_size }
import ./star { StarSprite }
import ./tile { Tile }
import ./twin { TwinSprite }

const margin = 12

pub view Board(world: World) {
  corner = -square_size / 2 - margin
  width = world.decks.width() * square_size + 2 * margin
  height = world.decks.height() * square_size + 2 * margin

  <svg
    class="board"
    viewBox="{corner} {corner} {width} {height}"
    role="group"
    aria-label="The board"
  >
    for square in world.decks.squares() + world.shuttles.flat_map(it => it.track())
        key (square.x, square.y) {
      <At square={square} data-square="{square.x},{square.y}">
        <Tile rate={world.rate_at(square)} is_deck={world.decks.has(square)}/>
      </At>
    }
    <g class="pieces">
      for i, star in world.stars key i {
        <At square={star.square} data-piece="star">
          <StarSprite kind={star.kind} clock={star.clock}/>
        </At>
      }
      for who in Who.all { <PlacedTwin world={world} who={who}/> }
    </g>
  </svg>
}

view PlacedTwin(world: World, who: Who) {
  <At square={world.twin(who).square} data-piece={who.name}>
    <g class="stance {who.name}" class.sharing={world.are_together()}>
      <TwinSprite who={who} twin={world.twin(who)}/>
    </g>
  </At>
}
