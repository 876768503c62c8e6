// The draft's board, on which every square can be built on.
import browser
import ../board/board { Badges, Canvas, Machines, PlacedTwin, Stars }
import ../board/geometry { At }
import ../board/tile { Tile }
import ../rules/design { Design }
import ../rules/edits
import ../rules/gravity
import ../rules/grid { Square }
import ../rules/machines { Shuttle }
import ../rules/press { Press }
import ../rules/soundness
import ../rules/world { Twin, Who }
import ./bench

pub view Plan() {
  // Deck that a press will lay is only shown until it ends.
  var held: Press? = none
  var holder = 0
  var is_pinching = false

  // A press that has ended, and will count if the browser calls it a click.
  var lifted: Press? = none

  live design = if @held is some(press) and press.tool.is_laying() {
    edits.edited(bench.current.design, press.change())
  } else {
    bench.current.design
  }

  fn begin(square: Square, event: PointerEvent) {
    if event.button != 0 or @is_pinching { return }
    @held = Press(bench.tool, square)
    @holder = event.id
  }

  // The square that was pressed hears the whole drag, and its own size is the unit.
  fn drag(square: Square, event: PointerEvent) {
    if edit @held is some(press) and event.id == @holder {
      across = (event.x / event.width).floor().to_int() else 0
      down = (event.y / event.height).floor().to_int() else 0
      press.move_to(Square(square.x + across, square.y + down))
    }
  }

  fn lift() {
    press = @held.take() else return
    if press.tool.is_laying() { bench.finish(press) } else { @lifted = press }
  }

  // A second finger may land anywhere on the page. This hears it before a square does.
  fn watch_the_page() {
    document.on_pointerdown(event => {
      @held = none
      @lifted = none
      @is_pinching = not event.is_primary
    }, capture: true)

    // A key's click on a button has no count.
    document.on_click(event => {
      if @lifted.take() is some(press) and event.detail > 0 { bench.finish(press) }
    })
  }

  <Canvas
    decks={@design.decks}
    id="plan"
    class="plan"
    data-laying={if bench.tool.is_laying() { "true" }}
    role="application"
    aria-label="The draft's board"
    tabindex="0"
    on.mount={watch_the_page()}
    on.keydown.enter.prevent={bench.use_at_cursor()}
    on.keydown.space.prevent={bench.use_at_cursor()}
  >
    <Scenery design={@design}/>
    for y in 0..@design.decks.height() {
      for x in 0..@design.decks.width() {
        square = Square(x, y)
        <At square={square}>
          <rect
            class="target"
            x="-50"
            y="-50"
            width="100"
            height="100"
            data-square="{x},{y}"
            role="presentation"
            on.pointerdown={begin(square, event)}
            on.pointermove={drag(square, event)}
            on.pointerup={lift()}
            on.pointercancel={@held = none}
          />
        </At>
      }
    }
    <At square={bench.cursor} class="aim"><Outline/></At>
  </Canvas>
}

view Scenery(design: Design) {
  tracks = soundness.tracks(design)
  at_fault = soundness.faults(design).flat_map(fault => soundness.squares_at(design, fault))

  // A shuttle whose clock would start it off the board is shown at its dock.
  shuttles = design.shuttles.map(it => {
    if design.is_on_board(it.square()) { it } else { Shuttle { ..it, clock: 0 } }
  })

  for y, row in design.decks.rows key y {
    for x, is_deck in row key x {
      <At square={Square(x, y)}>
        if is_deck or tracks.has(Square(x, y)) {
          <Tile rate={gravity.rate_among(design.stars, Square(x, y))} is_deck={is_deck}/>
        } else {
          <Space/>
        }
      </At>
    }
  }
  for shuttle in shuttles key shuttle.dock.reading_order() {
    <At square={shuttle.dock}><circle class="dock" r="24"/></At>
  }

  // A new piece may come before the others, which would then slide into each other's places.
  <g key={(design.stars.size, design.gates.size, design.shuttles.size, design.trees.size)}>
    <Machines gates={design.gates} shuttles={shuttles} trees={design.trees}/>
    <Stars stars={design.stars}/>
    for who in Who.all {
      twin = Twin { square: design.square_of(who) else continue, clock: design.ages.of(who) }
      <PlacedTwin who={who} twin={twin} is_sharing={design.castor == design.pollux}/>
    }
    <Badges gates={design.gates} shuttles={shuttles} trees={design.trees}/>
  </g>
  for square in Set.of(at_fault) key square.reading_order() {
    <At square={square} class="fault" data-fault="{square.x},{square.y}">
      <Outline/>
      <circle cx="32" cy="32" r="15"/>
      <text x="32" y="41">"!"</text>
    </At>
  }
}

pub view Space() {
  <rect class="space" x="-44" y="-44" width="88" height="88" rx="14"/>
}

view Outline() { <rect x="-48" y="-48" width="96" height="96" rx="15"/> }
