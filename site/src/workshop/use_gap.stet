// "Use this gap", which makes the gap that a trial has reached into the one that the draft asks
// for.
import icons { Icon }
import ../bar { ShortcutButton }
import ../game
import ../rules/made { Made }
import ../rules/reached { Obstacle }
import ../words
import ./bench

// What would come of using the gap.
type Offer = usable(Made) | unusable(Obstacle)

live offer: Offer? = if game.is_trial and game.attempt.has_met_at_another_gap() {
  Offer.usable(
    reached.with_gap(bench.current, game.attempt.world.gap(), game.attempt.route())
  ) catch obstacle {
    Offer.unusable(obstacle)
  }
} else {
  none
}

// The moves are played again, so that undoing them doesn't bring back the old request.
pub fn accept() {
  // It saves nothing but the draft.
  claim never uses Storage.set except [bench.replace_with]

  some(:usable(solved)) = copy @offer else return
  bench.replace_with(solved.draft)
  game.begin_at_reunion(:trial(solved.start), solved.draft.solution)
}

// This row is there all through a trial, so that the board and the buttons hold still.
pub view UseGap() {
  <div class="offer" aria-live="polite">
    if @offer is some(offer) {
      <ShortcutButton
        label="Use this gap"
        shortcut="G"
        class.primary={offer is :usable(_)}
        aria-disabled={offer is :unusable(_)}
        on.click={accept()}
      >
        <Icon name={icons.check}/>
      </ShortcutButton>
      match offer {
        :unusable(obstacle) => <p>"This gap can't be used, since {words.obstacle(obstacle)}."</p>
        :usable(solved) => if solved.par() < game.attempt.steps.size {
          <p>"They first met with this gap at move {solved.par()}, so the trial will end there."</p>
        }
      }
    }
  </div>
}
