// Twins Out of Step, a puzzle in which stars slow the clocks around them.
import icons { Icon }
import widgets/dialog
import widgets/tooltips
import ./arrival { Arrival }
import ./board/board { Board }
import ./controls { Controls }
import ./game
import ./help { Help }
import ./hint
import ./keyboard
import ./layout { Layout }
import ./my_puzzles
import ./my_puzzles_dialog { MyPuzzlesDialog }
import ./navigation
import ./panels/chart { Chart }
import ./panels/request { Request }
import ./panels/timetable { Timetable }
import ./picker { Picker }
import ./reunion { Reunion }
import ./rules/link
import ./rules/progress { Progress }
import ./saves/scores
import ./sound
import ./workshop/bench
import ./workshop/use_gap { UseGap }
import ./workshop/verdict { Verdict }
import ./workshop/workshop { Workshop }

// Whatever handler is added later, only the function that needs a reunion can call `record`.
claim never uses Progress.record except [game.record_reunion]

// A score is only forgotten with its puzzle, and after a yes.
claim never uses Progress.forget except [my_puzzles.remove]
claim before my_puzzles.remove(_) { dialog.confirm returned true }

// Tests forge links with `encode`. The page only writes one for a puzzle that has been checked.
claim never uses link.encode except [link.write, link.open]

view Page() {
  <div class="page dark" on.keydown={keyboard.hear(event)}>
    <Header/>
    if navigation.is_building { <Workshop/> } else { <Game/> }
    <MyPuzzlesDialog/>
    <Arrival/>
    <dialog.ConfirmDialog/>
    <tooltips.Tooltips/>
  </div>
}

view Header() {
  var shows_help = false

  <header>
    <h1>"Twins " <span>"Out of Step"</span></h1>
    <Picker/>
    <div class="places">
      <button
        class="ghost"
        aria-current={if bench.is_open { "true" }}
        on.click={navigation.open_workshop()}
      >
        <Icon name={icons.hammer}/>"Workshop"
      </button>
      <button class="ghost" on.click={my_puzzles_dialog.show()}>
        <Icon name={icons.library}/><span>"My puzzles"</span>
      </button>
    </div>
    <div class="extras">
      <button
        class="ghost icon"
        aria-label="Sound"
        aria-pressed={sound.is_on}
        on.click={sound.toggle()}
      >
        <Icon name={if sound.is_on { icons.volume_2 } else { icons.volume_x }}/>
      </button>
      <button class="ghost" on.click={@shows_help = true}>
        <Icon name={icons.book_open}/><span>"How to play"</span>
      </button>
    </div>
  </header>
  if @shows_help { <Help on.close={@shows_help = false}/> }
}

fn tally() -> Text {
  move = "Move {game.attempt.steps.size}"
  :chosen(played) = game.source else return move
  best = scores.best(played.key()).map(count => " · best {count}") else ""
  "{move} · par {game.puzzle.par()}{best}"
}

view Game() {
  // Each puzzle gets a board of its own, so that its pieces don't slide in from the last one's.
  live board_key: Text = match game.source {
    :chosen(it) => it.key()
    :trial(_) => "trial"
  }

  <Layout title={game.puzzle.title} tally={tally()} story={game.puzzle.story}>
    view board() {
      <Board
        key={@board_key}
        journey={game.attempt}
        selected={game.selected}
        suggestion={hint.move}
        on.pick={game.pick(value)}
      />
    }
    view controls() {
      <Controls/>
      if game.is_trial { <UseGap/> }
    }
    view lead() {
      <Request world={game.attempt.world} selected={game.selected} on.select={game.select(value)}/>
    }
    if game.is_trial { <Verdict/> }
    <Timetable world={game.attempt.world}/>
    <section class="panel">
      <h3>"Two lives"</h3>
      <Chart journey={game.attempt}/>
    </section>
  </Layout>
  if game.is_won { <Reunion/> }
}
