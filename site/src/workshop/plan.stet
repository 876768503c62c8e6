// The draft's board, on which every square can be built on.
import browser
import ../board/board { Badges, Canvas, Machines, PlacedTwin, Stars }
import ../board/geometry { At }
import ../board/tile { Tile }
import ../rules/design { Design }
import ../rules/edits
import ../rules/gravity
import ../rules/grid { Square }
import ../rules/machines { Shuttle }
import ../rules/press { Area, Press }
import ../rules/soundness
import ../rules/world { Twin, Who }
import ./bench

pub view Plan() {
  // Deck that a press will lay is only shown until it ends.
  var held: Press? = none
  var holder_id = 0
  var is_pinching = false

  // A press that has ended, and is waiting for the browser to call it a click.
  var lifted: Press? = none

  live design = if @held is some(press) and press.tool.is_laying() {
    edits.edited(bench.current.design, press.change())
  } else {
    bench.current.design
  }

  fn begin(square: Square, event: PointerEvent) {
    if event.button != 0 or @is_pinching { return }
    (left, top) = (event.client_x - event.x, event.client_y - event.y)
    drawn_in = Area { left, top, right: left + event.width, bottom: top + event.height }
    @held = Press(bench.tool, square, drawn_in, event.client_x, event.client_y)
    @holder_id = event.id
  }

  // The square that was pressed hears the whole drag, and its own size is the unit.
  fn drag(square: Square, event: PointerEvent) {
    if edit @held is some(press) and press.square == square and event.id == @holder_id {
      across = (event.x / event.width).floor().to_int() else 0
      down = (event.y / event.height).floor().to_int() else 0
      press.move_to(event.client_x, event.client_y, Square(square.x + across, square.y + down))
    }
  }

  fn lift(is_mouse: Bool) {
    press = @held.take() else return

    // A tap only ends a field's entry on the way to its click, and that edit has to come first.
    is_in_field = document.active_element?.as<HTMLInputElement>() is not none
    ends_entry = is_in_field and not is_mouse and not press.is_drag()
    if press.tool.is_laying() and not ends_entry { bench.finish(press) } else { @lifted = press }
  }

  // A finger that lingered or wandered gets no click, but it still lays its square.
  task lay_without_a_click {
    run while @lifted?.tool.is_laying() else false

    await sleep(100ms)
    bench.finish(@lifted.take() else return)
  }

  // A second finger may land anywhere, and a press may end anywhere if its square moves or goes.
  fn watch_the_page() {
    // This is heard before a square hears it.
    document.on_pointerdown(event => {
      @held = none
      @lifted = none
      @is_pinching = not event.is_primary
    }, capture: true)

    document.on_pointerup(event => {
      if event.pointer_id == @holder_id { lift(event.pointer_type == "mouse") }
    })

    document.on_pointercancel(_ => @held = none)

    // A key's click on a button has no count.
    document.on_click(event => {
      if @lifted.take() is some(press) and event.detail > 0 { bench.finish(press) }
    })
  }

  <Canvas
    decks={@design.decks}
    id="plan"
    class="plan"
    data-laying={if bench.tool.is_laying() { "true" }}
    role="application"
    aria-label="The draft's board"
    tabindex="0"
    on.mount={watch_the_page()}
    on.keydown.enter.prevent={bench.use_at_cursor()}
    on.keydown.space.prevent={bench.use_at_cursor()}
  >
    <Scenery design={@design}/>
    for y in 0..@design.decks.height() {
      for x in 0..@design.decks.width() {
        square = Square(x, y)
        <At square={square}>
          <rect
            class="target"
            x="-50"
            y="-50"
            width="100"
            height="100"
            data-square="{x},{y}"
            role="presentation"
            on.pointerdown={begin(square, event)}
            on.pointermove={drag(square, event)}
          />
        </At>
      }
    }
    <At square={bench.cursor} class="aim"><Outline/></At>
  </Canvas>
}

view Scenery(design: Design) {
  tracks = soundness.tracks(design)
  at_fault = soundness.faults(design).flat_map(fault => soundness.squares_at(design, fault))

  // A shuttle whose clock would start it off the board is shown at its dock.
  shuttles = design.shuttles.map(it => {
    if design.is_on_board(it.square()) { it } else { Shuttle { ..it, clock: 0 } }
  })

  for y, row in design.decks.rows key y {
    for x, is_deck in row key x {
      <At square={Square(x, y)}>
        if is_deck or tracks.has(Square(x, y)) {
          <Tile rate={gravity.rate_among(design.stars, Square(x, y))} is_deck={is_deck}/>
        } else {
          <Space/>
        }
      </At>
    }
  }
  for shuttle in shuttles key shuttle.dock.reading_order() {
    <At square={shuttle.dock}><circle class="dock" r="24"/></At>
  }

  // A new piece may come before the others, which would then slide into each other's places.
  <g key={(design.stars.size, design.gates.size, design.shuttles.size, design.trees.size)}>
    <Machines gates={design.gates} shuttles={shuttles} trees={design.trees}/>
    <Stars stars={design.stars}/>
    for who in Who.all {
      twin = Twin { square: design.square_of(who) else continue, clock: design.ages.of(who) }
      <PlacedTwin who={who} twin={twin} is_sharing={design.castor == design.pollux}/>
    }
    <Badges gates={design.gates} shuttles={shuttles} trees={design.trees}/>
  </g>
  for square in Set.of(at_fault) key square.reading_order() {
    <At square={square} class="fault" data-fault="{square.x},{square.y}">
      <Outline/>
      <circle cx="32" cy="32" r="15"/>
      <text x="32" y="41">"!"</text>
    </At>
  }
}

pub view Space() {
  <rect class="space" x="-44" y="-44" width="88" height="88" rx="14"/>
}

view Outline() { <rect x="-48" y="-48" width="96" height="96" rx="15"/> }
