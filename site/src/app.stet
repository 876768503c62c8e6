import ./board/board { Board }
import ./rules/puzzles

view Page() {
  <main class="dark">
    <h1>"Twins Out of Step"</h1>
    <Board world={puzzles.all[0].start}/>
  </main>
}
