// The puzzle, seen from above.
import ../rules/gravity { Star }
import ../rules/grid { Decks, Direction, Square }
import ../rules/journey { Journey }
import ../rules/machines { Gate, Shuttle, Tree }
import ../rules/moves { Move }
import ../rules/world { Twin, Who, World }
import ./geometry { At, square_size }
import ./machine_sprites { Countdown, GateSprite, Letter, ShuttleSprite, TreeSprite }
import ./star { StarSprite }
import ./tile { Tile }
import ./twin { TwinSprite }

const margin = 12

pub view Board(journey: Journey, selected: Who, suggestion: Move?, on.pick: Square) {
  world = journey.world
  tracks = world.shuttles.flat_map(shuttle => shuttle.track())

  <Canvas decks={world.decks.value} role="group" aria-label="The board">
    // The squares aren't tab stops, since the game's keys do all that a click on one does.
    for square in world.decks.squares() + tracks key (square.x, square.y) {
      <At
        square={square}
        data-square="{square.x},{square.y}"
        role="presentation"
        on.click={on.pick(square)}
      >
        <Tile rate={world.rate_at(square)} is_deck={world.decks.has(square)}/>
      </At>
    }
    <g class="pieces">
      <Machines gates={world.gates} shuttles={world.shuttles} trees={world.trees}/>
      <Stars stars={world.stars}/>
      for who in Who.all {
        <PlacedTwin who={who} twin={world.twin(who)} is_sharing={world.are_together()}/>
      }
      if world.is_reunion() {
        <At square={world.castor.square}>
          for radius in [56, 72, 88] { <circle class="ripple" r={radius}/> }
        </At>
      } else {
        <Cursor world={world} who={selected}/>
      }
      if suggestion is some(move) {
        <At square={move.target(world)} data-piece="hint"><circle class="suggestion" r="40"/></At>
      }
      <Badges gates={world.gates} shuttles={world.shuttles} trees={world.trees}/>
      if not journey.steps.is_empty() { <Gains key={journey.steps.size} journey={journey}/> }
    </g>
  </Canvas>
}

// A small board stops growing when its squares are half as large again as they're drawn.
pub view Canvas(decks: Decks, children: view(), ...svg) {
  corner = -square_size / 2 - margin
  width = decks.width() * square_size + 2 * margin
  height = decks.height() * square_size + 2 * margin

  <svg
    class="board"
    viewBox="{corner} {corner} {width} {height}"
    style.max-width="{width * 3 / 2}px"
    ...
  >
    children()
  </svg>
}

pub view Stars(stars: [Star]) {
  for i, star in stars key i {
    <At square={star.square} data-piece="star">
      <StarSprite kind={star.kind} clock={star.clock}/>
    </At>
  }
}

pub view Machines(gates: [Gate], shuttles: [Shuttle], trees: [Tree]) {
  for i, gate in gates key i {
    <At square={gate.square} data-piece="gate"><GateSprite gate={gate}/></At>
  }
  for i, shuttle in shuttles key i {
    <At square={shuttle.square()} data-piece="shuttle"><ShuttleSprite shuttle={shuttle}/></At>
  }
  for i, tree in trees key i {
    <At square={tree.square} data-piece="tree"><TreeSprite tree={tree}/></At>
  }
}

// Countdowns and letters are drawn apart from their machines, so that a twin never hides one.
pub view Badges(gates: [Gate], shuttles: [Shuttle], trees: [Tree]) {
  for i, gate in gates key i {
    <At square={gate.square}>
      <Countdown ticks={gate.ticks_to_change()}/>
      <Letter index={i} count={gates.size}/>
    </At>
  }
  for i, shuttle in shuttles key i {
    <At square={shuttle.square()}>
      <Countdown ticks={shuttle.ticks_to_advance()}/>
      <Letter index={i} count={shuttles.size}/>
    </At>
  }
  for i, tree in trees key i {
    <At square={tree.square}>
      if not tree.is_ripe() { <Countdown ticks={tree.ticks_to_ripen()}/> }
      <Letter index={i} count={trees.size}/>
    </At>
  }
}

pub view PlacedTwin(who: Who, twin: Twin, is_sharing: Bool) {
  <At square={twin.square} data-piece={who.name}>
    <g class="stance {who.name}" class.sharing={is_sharing}>
      <TwinSprite who={who} twin={twin}/>
    </g>
  </At>
}

// What each twin gained in the latest move floats up from him and fades.
view Gains(journey: Journey) {
  for who in Who.all {
    side = if not journey.world.are_together() { 0 } else if who == :castor { -1 } else { 1 }
    <At square={journey.world.twin(who).square}>
      <text class="gain {who.name}" x={4 + 24 * side} y="-34">"+{journey.last_gain(who)}"</text>
    </At>
  }
}

// Frames the selected twin, and points each way that he can go.
view Cursor(world: World, who: Who) {
  <At square={world.twin(who).square} class="cursor {who.name}">
    <rect x="-48" y="-48" width="96" height="96" rx="15"/>
    for direction in Direction.all if moves.refusal(world, Move { who, direction }) is none {
      <path
        data-arrow={direction.name}
        d="M-11 -54L0 -67L11 -54Z"
        transform="rotate({geometry.degrees(direction)})"
      />
    }
  </At>
}
