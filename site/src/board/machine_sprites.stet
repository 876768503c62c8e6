import ../rules/machines { Gate, Shuttle, Tree }
import ../words
import ./geometry

pub view GateSprite(gate: Gate) {
  <g class="gate" class.open={gate.is_open()}>
    <circle class="doorway" r="31"/>
    <path class="bars" d="M-18 -25V25M-6 -30V30M6 -30V30M18 -25V25"/>
    <circle class="frame" r="31"/>
    <circle class="lamps" r="31" pathLength="32"/>
  </g>
}

// A shuttle points the way that it will go next.
pub view ShuttleSprite(shuttle: Shuttle) {
  angle = geometry.degrees(shuttle.heading) + (if shuttle.is_outbound() { 0 } else { 180 })

  <g class="shuttle" style.transform="translateY(9px) rotate({angle}deg)">
    <path class="flame" d="M-11 30L0 50L11 30Z"/>
    <path class="fins" d="M-20 2L-33 36L-16 28H16L33 36L20 2Z"/>
    <path class="hull" d="M0 -46Q31 -18 19 32H-19Q-31 -18 0 -46Z"/>
    <circle class="seat" cy="-2" r="13"/>
  </g>
}

// The fruit swells as it ripens.
pub view TreeSprite(tree: Tree) {
  fruit_radius = 7.0 - 5.0 * F64(tree.ticks_to_ripen()) / F64(tree.ripe_at)

  <g class="tree" class.ripe={tree.is_ripe()}>
    <path class="trunk" d="M-5 40Q1 24 -1 6H9Q7 24 13 40Z"/>
    <circle class="leaves" cx="-11" cy="4" r="18"/>
    <circle class="leaves" cx="20" cy="4" r="18"/>
    <circle class="leaves" cx="4" cy="-13" r="21"/>
    for (x, y) in [(-13, 6), (2, -15), (20, 5)] key x {
      <circle class="fruit" cx={x} cy={y} r={fruit_radius}/>
    }
  </g>
}

// The ticks that a machine's own clock has to gain before it next acts.
pub view Countdown(ticks: Int) {
  <g class="countdown">
    <rect x="12" y="-49" width="38" height="26" rx="13"/>
    <text x="31" y="-29">"{ticks}"</text>
  </g>
}

pub view Letter(index: Int, count: Int) {
  letter = words.letter(index, count) else return

  <g class="letter">
    <rect x="-48" y="16" width="32" height="32" rx="9"/>
    <text x="-32" y="41">"{letter}"</text>
  </g>
}
