// The draft's board, on which every square can be built on.
import ../board/board { Badges, Canvas, Machines, PlacedTwin, Stars }
import ../board/geometry { At }
import ../board/tile { Tile }
import ../rules/design { Design }
import ../rules/edits
import ../rules/gravity
import ../rules/grid { Square }
import ../rules/machines { Shuttle }
import ../rules/soundness
import ../rules/world { Twin, Who }
import ./bench
import ./pointer { follow_pointer }

pub view Plan() {
  live follower = follow_pointer()
  live design = if @follower.preview is some(change) {
    edits.edited(bench.current.design, change)
  } else {
    bench.current.design
  }

  <Canvas
    decks={@design.decks}
    id="plan"
    class="plan"
    data-laying={if bench.tool.is_laying() { "true" }}
    role="application"
    aria-label="The draft's board"
    tabindex="0"
    on.mount={@follower.listen_to_the_page()}
    on.keydown.enter.prevent={bench.use_at_cursor()}
    on.keydown.space.prevent={bench.use_at_cursor()}
  >
    <Scenery design={@design}/>
    for y in 0..@design.decks.height() {
      for x in 0..@design.decks.width() {
        square = Square(x, y)
        <At square={square}>
          <rect
            class="target"
            x="-50"
            y="-50"
            width="100"
            height="100"
            data-square="{x},{y}"
            role="presentation"
            on.pointerdown={@follower.begin(square, event)}
            on.pointermove={@follower.drag(square, event)}
          />
        </At>
      }
    }
    <At square={bench.cursor} class="aim"><Outline/></At>
  </Canvas>
}

view Scenery(design: Design) {
  tracks = soundness.tracks(design)
  at_fault = soundness.faults(design).flat_map(fault => soundness.squares_at(design, fault))

  // A shuttle whose clock would start it off the board is shown at its dock.
  shuttles = design.shuttles.map(it => {
    if design.is_on_board(it.square()) { it } else { Shuttle { ..it, clock: 0 } }
  })

  for y, row in design.decks.rows key y {
    for x, is_deck in row key x {
      <At square={Square(x, y)}>
        if is_deck or tracks.has(Square(x, y)) {
          <Tile rate={gravity.rate_among(design.stars, Square(x, y))} is_deck={is_deck}/>
        } else {
          <Space/>
        }
      </At>
    }
  }
  for shuttle in shuttles key shuttle.dock.reading_order() {
    <At square={shuttle.dock}><circle class="dock" r="24"/></At>
  }

  // A new piece may come before the others, which would then slide into each other's places.
  <g key={(design.stars.size, design.gates.size, design.shuttles.size, design.trees.size)}>
    <Machines gates={design.gates} shuttles={shuttles} trees={design.trees}/>
    <Stars stars={design.stars}/>
    for who in Who.all {
      twin = Twin { square: design.square_of(who) else continue, clock: design.ages.of(who) }
      <PlacedTwin who={who} twin={twin} is_sharing={design.castor == design.pollux}/>
    }
    <Badges gates={design.gates} shuttles={shuttles} trees={design.trees}/>
  </g>
  for square in Set.of(at_fault) key square.reading_order() {
    <At square={square} class="fault" data-fault="{square.x},{square.y}">
      <Outline/>
      <circle cx="32" cy="32" r="15"/>
      <text x="32" y="41">"!"</text>
    </At>
  }
}

pub view Space() {
  <rect class="space" x="-44" y="-44" width="88" height="88" rx="14"/>
}

view Outline() { <rect x="-48" y="-48" width="96" height="96" rx="15"/> }
