// The chart of both lives. It has the twins' ages after each move, and the gap between them below.
import ../rules/journey { Ages, Journey }
import ../rules/world { Who }
import ../words
import ./axis { Axis }

const width = 350.0
const height = 246.0
const left = 26.0
const right = 340.0
const ages_span = (118.0, 8.0)
const gaps_span = (212.0, 156.0)

// A new journey starts with this much room, so that the axes hold still for its first few moves.
const least_moves = 4
const least_age = 20

pub view Chart(journey: Journey) {
  var pointer_x: F64? = none

  latest = journey.steps.size
  across = Axis([latest, least_moves], 8, (left, right))
  shown = if @pointer_x is some(x) { min(across.nearest(x), latest) } else { latest }

  <figure>
    <svg
      viewBox="0 0 {width} {height}"
      role="img"
      aria-label="A chart of both twins' ages, move by move"
      on.pointermove={@pointer_x = event.x * width / event.width}
      on.pointerleave={@pointer_x = none}
    >
      <line
        class="playhead"
        x1={across.at(shown)}
        x2={across.at(shown)}
        y1={ages_span.1}
        y2={gaps_span.0}
      />
      <Lives lives={journey.lives} across={across} shown={shown}/>
      <Gaps lives={journey.lives} across={across} requested={journey.world.requested_gap}/>
      for i, step in journey.steps key i {
        if step.is_push {
          <text class="push" x={across.at(i + 1)} y={gaps_span.0 + 14.0}>"✦"</text>
        }
      }
      for move in across.marks() {
        <text class="move" x={across.at(move)} y={height - 5.0}>"{move}"</text>
      }
    </svg>
    <figcaption>
      <span>
        if shown == 0 { "At the start" } else { "After move {shown}" }
      </span>
      for who in Who.all {
        <b class={who.name}>"{who.label} {journey.lives[shown].of(who)}"</b>
      }
      <small><i>"✦"</i>" a push"</small>
    </figcaption>
  </figure>
}

view Lives(lives: List<Ages>, across: Axis, shown: Int) {
  last = lives[lives.size - 1]
  up = Axis([last.castor, last.pollux, least_age], 4, ages_span)

  for age in up.marks() { <Rule y={up.at(age)} label="{age}"/> }

  outline = points(lives, :castor, across, up) + points(lives, :pollux, across, up).reversed()

  <polygon class="between" points={outline.join(" ")}/>
  for who in Who.all {
    <g class="life {who.name}">
      <polyline points={points(lives, who, across, up).join(" ")}/>
      <circle
        cx={across.at(shown)}
        cy={up.at(lives[shown].of(who))}
        r={if who == :castor { 5 } else { 3 }}
      />
    </g>
  }
}

fn points(lives: [Ages], who: Who, across: Axis, up: Axis) -> List<Text> {
  List.filled_by(
    lives.size,
    i => "{across.at(i).to_fixed(1)},{up.at(lives[i].of(who)).to_fixed(1)}",
  )
}

// Each bar has the color of the twin who was older then.
view Gaps(lives: List<Ages>, across: Axis, requested: Int) {
  gaps = lives.map(ages => ages.gap())
  up = Axis(gaps + [requested], 20, gaps_span)
  thickness = min(10.0, 0.6 * (across.at(1) - across.at(0)))

  <Rule y={up.at(0)} label="0"/>
  for i, gap in gaps key i {
    <line
      class="gap {if gap > 0 { "castor" } else { "pollux" }}"
      x1={across.at(i)}
      x2={across.at(i)}
      y1={up.at(0)}
      y2={up.at(gap)}
      stroke-width={thickness}
    />
  }
  <line class="goal" x1={left} x2={right} y1={up.at(requested)} y2={up.at(requested)}/>
  <text class="heading" x={left} y={gaps_span.1 - 9.0}>"The gap"</text>
  <text class="goal-label" x={right} y={gaps_span.1 - 9.0}>"- - - {words.gap(requested)}"</text>
}

view Rule(y: F64, label: Str) {
  <line class="rule" x1={left} x2={right} y1={y} y2={y}/>
  <text class="rule-label" x={left - 7.0} y={y + 3.5}>{label}</text>
}
