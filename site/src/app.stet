// Twins Out of Step, a puzzle in which stars slow the clocks around them.
import widgets/tooltips
import ./board/board { Board }
import ./commands
import ./controls { Controls }
import ./game
import ./panels/timetable { Timetable }
import ./picker { Picker }

view Page() {
  <div class="page dark" on.keydown={commands.press(event)}>
    <header>
      <h1>"Twins " <span>"Out of Step"</span></h1>
      <Picker/>
    </header>
    <main>
      <hgroup>
        <h2>{game.puzzle.title}</h2>
        <p>{game.puzzle.story}</p>
      </hgroup>
      <div class="stage">
        <div class="sky">
          <Board
            key={game.puzzle_index}
            world={game.attempt.world}
            selected={game.selected}
            on.pick={game.pick(value)}
          />
        </div>
        <Controls/>
      </div>
      <div class="instruments">
        <Timetable world={game.attempt.world}/>
      </div>
    </main>
    <tooltips.Tooltips/>
  </div>
}
