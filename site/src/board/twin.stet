import ../rules/world { Twin, Who }

// A twin's hair turns gray with age, and his beard grows out of his helmet.
pub view TwinSprite(who: Who, twin: Twin) {
  grayness = (twin.clock * 2 - 30).clamp(0, 100)
  beard = min((twin.clock - 12) / 2, 40)

  <g class="twin {who.name}" style.--grayness="{grayness}%">
    <path class="suit" d="M-19 34Q-21 8 0 8Q21 8 19 34Q0 41 -19 34Z"/>
    if who == :castor {
      <path class="aerial" d="M0 -30V-39"/>
      <circle class="suit" cy="-40" r="4.5"/>
    } else {
      <rect class="suit" x="-29" y="-17" width="58" height="17" rx="6"/>
    }
    <circle class="suit" cy="-9" r="24"/>
    <circle class="face" cy="-8" r="17.5"/>
    <path class="hair" d="M-17 -11A17.3 17.3 0 0 1 17 -11Q7 -13 2 -19Q-5 -12 -17 -11Z"/>
    if beard > 0 {
      <path
        class="hair"
        d="M-17 -5Q0 1 17 -5Q14 {8 + beard / 2} 0 {9 + beard}Q-14 {8 + beard / 2} -17 -5Z"
      />
    }
    <path class="features" d="M-6.5 -9v2M6.5 -9v2"/>
    <path class="smile" d="M-5 0Q0 7 5 0Z"/>
    if twin.is_strong {
      <circle class="fruit" cx="22" cy="24" r="9"/>
      <path class="leaf" d="M22 16q1 -9 10 -8q-2 8 -10 8"/>
    }
  </g>
}

pub view Portrait(who: Who, twin: Twin) {
  <svg viewBox="-40 -48 80 100" aria-hidden="true"><TwinSprite who={who} twin={twin}/></svg>
}
