// The draft's board, on which every square can be built on.
import browser
import ../board/board { Badges, Canvas, Machines, PlacedTwin, Stars }
import ../board/geometry { At }
import ../board/tile { Tile }
import ../rules/design { Design }
import ../rules/edits { Edit }
import ../rules/gravity
import ../rules/grid { Square }
import ../rules/machines { Shuttle }
import ../rules/soundness
import ../rules/world { Twin, Who }
import ./bench

pub view Plan() {
  // What a drag will lay when it ends. Until then it's only shown.
  var drag: Edit? = none
  var is_pinching = false

  live is_laying = bench.tool is :deck | :space
  live design = if @drag is some(change) {
    edits.edited(bench.current.design, change)
  } else {
    bench.current.design
  }

  // A second finger may land anywhere on the page. This hears it before a square does.
  fn watch_the_page() {
    document.on_pointerdown(event => {
      @drag = none
      @is_pinching = not event.is_primary
    }, capture: true)
  }

  // The square that was pressed hears the whole drag, and its own size is the unit.
  fn drag_from(square: Square, event: PointerEvent) {
    across = (event.x / event.width).floor().to_int() else 0
    down = (event.y / event.height).floor().to_int() else 0
    @drag = :lay(bench.tool == :deck, square, Square(square.x + across, square.y + down))
  }

  <Canvas
    decks={@design.decks}
    id="plan"
    class="plan"
    data-laying={if @is_laying { "true" }}
    role="application"
    aria-label="The draft's board"
    tabindex="0"
    on.mount={watch_the_page()}
    on.keydown.enter.prevent={bench.use_tool(bench.cursor)}
    on.keydown.space.prevent={bench.use_tool(bench.cursor)}
  >
    <Scenery design={@design}/>
    for y in 0..@design.decks.height() {
      for x in 0..@design.decks.width() {
        square = Square(x, y)
        <At square={square}>
          <rect
            class="target"
            x="-50"
            y="-50"
            width="100"
            height="100"
            data-square="{x},{y}"
            role="presentation"
            on.click={bench.use_tool(square)}
            on.pointerdown={
              if @is_laying and event.button == 0 and not @is_pinching { drag_from(square, event) }
            }
            on.pointermove={if @drag is not none { drag_from(square, event) }}
            on.pointerup={if @drag.take() is some(change) { bench.apply(change) }}
            on.pointercancel={@drag = none}
          />
        </At>
      }
    }
    <At square={bench.cursor} class="aim"><Outline/></At>
  </Canvas>
}

view Scenery(design: Design) {
  tracks = soundness.tracks(design)
  at_fault = soundness.faults(design).flat_map(fault => soundness.squares_at(design, fault))

  // A shuttle whose clock would start it off the board is shown at its dock.
  shuttles = design.shuttles.map(it => {
    if design.is_on_board(it.square()) { it } else { Shuttle { ..it, clock: 0 } }
  })

  for y, row in design.decks.rows key y {
    for x, is_deck in row key x {
      <At square={Square(x, y)}>
        if is_deck or tracks.has(Square(x, y)) {
          <Tile rate={gravity.rate_among(design.stars, Square(x, y))} is_deck={is_deck}/>
        } else {
          <Space/>
        }
      </At>
    }
  }
  for shuttle in shuttles key shuttle.dock.reading_order() {
    <At square={shuttle.dock}><circle class="dock" r="24"/></At>
  }

  // A new piece may come before the others, which would then slide into each other's places.
  <g key={(design.stars.size, design.gates.size, design.shuttles.size, design.trees.size)}>
    <Machines gates={design.gates} shuttles={shuttles} trees={design.trees}/>
    <Stars stars={design.stars}/>
    for who in Who.all {
      twin = Twin { square: design.square_of(who) else continue, clock: design.ages.of(who) }
      <PlacedTwin who={who} twin={twin} is_sharing={design.castor == design.pollux}/>
    }
    <Badges gates={design.gates} shuttles={shuttles} trees={design.trees}/>
  </g>
  for square in Set.of(at_fault) key square.reading_order() {
    <At square={square} class="fault" data-fault="{square.x},{square.y}">
      <Outline/>
      <circle cx="32" cy="32" r="15"/>
      <text x="32" y="41">"!"</text>
    </At>
  }
}

pub view Space() {
  <rect class="space" x="-44" y="-44" width="88" height="88" rx="14"/>
}

view Outline() { <rect x="-48" y="-48" width="96" height="96" rx="15"/> }
