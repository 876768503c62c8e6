// A board with its panels, as the game and the workshop both have it.

// In one column, `lead` goes above the board, and the other panels below it.
pub view Layout(
  title: Str,
  tally: Str,
  story: Str? = none,
  board: view(),
  controls: view(),
  lead: view(),
  children: view(),
) {
  <main>
    <div class="column">
      <hgroup>
        <h2>{title}</h2>
        <p class="tally">{tally}</p>
        if story is some(text) { <p class="story">{text}</p> }
      </hgroup>
      <div class="stage">
        <div class="sky">board()</div>
        controls()
      </div>
    </div>
    <div class="column">
      lead()
      <div class="records">children()</div>
    </div>
  </main>
}
