import ../rules/gravity { StarKind, Ticks }

table radius_of(kind: StarKind) -> Int {
  :dwarf   => 19
  :giant   => 27
  :neutron => 13
}

// A star turns by its own clock.
pub view StarSprite(kind: StarKind, clock: Ticks = 0) {
  radius = radius_of(kind)

  <g class="star {kind.name}" style.transform="rotate({30 + clock * 15}deg)">
    for spread in [20, 13, 6] { <circle class="glow" r={radius + spread}/> }
    if kind == :neutron {
      <path class="beams" d="M0 0L-7 -46H7ZM0 0L-7 46H7Z"/>
      <ellipse class="ring" rx="30" ry="9"/>
    } else {
      <circle class="rays" r={radius + 7} pathLength="48"/>
    }
    <circle class="surface" r={radius}/>
    <circle class="core" r={radius * 2 / 3}/>
  </g>
}
