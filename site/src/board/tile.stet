// A square's rate, shown as a number, a color and a hand that turns at that speed.
import ../rules/gravity { Rate, full_rate }

pub view Tile(rate: Rate, is_deck: Bool = true) {
  // Slower squares are smaller, so the deck seems to sink toward a star.
  half = 47 - (full_rate - rate)

  <g class="tile rate-{rate}" class.track={not is_deck}>
    <rect x={-half} y={-half} width={2 * half} height={2 * half} rx="14"/>
    if is_deck {
      <circle class="dial" r="15"/>
      <path class="hand" d="M0 0V-11"/>
    }
    <text class="rate" x="-30" y="-21">"{rate}"</text>
  </g>
}
