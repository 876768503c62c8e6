// Whether the draft can be tried and shared, and the buttons that do so.
import icons { Icon }
import ../game
import ../navigation
import ../rules/draft { longest_solution }
import ../rules/made { Made }
import ../share { Share }
import ./bench
import ./trial

// The buttons come first, so that they hold still as faults come and go.
pub view Verdict() {
  <section class="panel">
    <div class="choices">
      if game.is_trial {
        <button on.click={navigation.open_workshop()}>
          <Icon name={icons.hammer}/>"Keep building"
        </button>
      } else {
        <button
          class.primary={bench.shareable is none}
          aria-disabled={not bench.faults.is_empty()}
          on.click={trial.begin()}
        >
          <Icon name={icons.play}/>"Try it"
        </button>
      }
      <ShareButton/>
    </div>
    <div class="verdict" aria-live="polite">
      for fault in bench.faults { <p class="wrong">{fault.sentence}</p> }
      if bench.faults.is_empty() {
        <p class.ready={bench.shareable is not none}>{standing()}</p>
      }
    </div>
  </section>
}

pub fn standing() -> Text {
  solved = bench.shareable else return "Solve it within {longest_solution} moves to share it."
  "It can be shared, with par {solved.par()}."
}

pub view ShareButton() {
  var shown: Made? = none

  <button
    class.primary={bench.shareable is not none}
    aria-disabled={bench.shareable is none}
    on.click={@shown = bench.shareable}
  >
    <Icon name={icons.share_2}/>"Share"
  </button>
  if @shown is some(puzzle) { <Share puzzle={puzzle} on.close={@shown = none}/> }
}
