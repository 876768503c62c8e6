// What a player sees on solving a puzzle.
import widgets/dialog
import ./board/twin { Portrait }
import ./choice
import ./game
import ./my_puzzles_dialog
import ./navigation
import ./panels/chart { Chart }
import ./rules/puzzles
import ./rules/world { Who }
import ./words
import ./workshop/verdict { ShareButton }

fn score() -> Text {
  move_count = game.attempt.steps.size
  if game.is_trial {
    return "{move_count.with_noun("move", "moves")}. {verdict.standing()}"
  }

  words.score(move_count, game.puzzle.par())
}

// This is drawn for as long as the twins are reunited.
pub view Reunion() {
  var is_open = false

  // The twins get a moment together on the board before the dialog covers them.
  task open_soon {
    await sleep(900ms)
    @is_open = true
  }

  if not @is_open { return }

  world = game.attempt.world

  <dialog.Dialog class="reunion" aria-label="Reunited" on.close={@is_open = false}>
    <div class="portraits">
      for who in Who.all { <Portrait who={who} twin={world.twin(who)}/> }
    </div>
    <h2>"Reunited"</h2>
    <p class="ages">
      "Castor is {words.ticks(world.castor.clock)} old, and Pollux is {world.pollux.clock}."
    </p>
    <p class="score">{score()}</p>
    <Chart journey={game.attempt}/>
    if game.source is :chosen(:original(solved)) and choice.next_unsolved(solved) is none {
      <p class="score">"You've solved all {puzzles.all.size} puzzles."</p>
    }
    <div class="choices" class.paired={game.is_trial}>
      <button on.click={@is_open = false}>"See the board"</button>
      <button on.click={game.start_over()}>"Play again"</button>
      if game.source is :chosen(:original(solved)) and choice.next_unsolved(solved) is some(index) {
        <button class="primary" autofocus on.click={navigation.open_original(index)}>
          "Next puzzle"
        </button>
      }
      if game.is_trial {
        <button on.click={navigation.open_workshop()}>"Keep building"</button>
        <ShareButton/>
      }
      if game.source is :chosen(:made(_)) {
        <button
          class="primary"
          autofocus
          on.click={
            @is_open = false
            my_puzzles_dialog.show()
          }
        >
          "My puzzles"
        </button>
      }
    </div>
  </dialog.Dialog>
}
