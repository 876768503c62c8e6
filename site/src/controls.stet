// The line of news under the board, and the buttons.
import icons { Icon }
import ./game
import ./hint
import ./words

pub view Controls() {
  <Bar
    news={hint.shown?.text() else words.news(game.attempt, game.selected)}
    complaint={game.complaint}
  >
    <Tool
      label="Switch twin"
      shortcut="X"
      class="switch {game.selected.name}"
      on.click={game.select(game.selected.brother())}
    >
      <Icon name={icons.arrow_left_right}/>
    </Tool>
    <Tool label="Undo" shortcut="Z" aria-disabled={not game.can_undo} on.click={game.undo_move()}>
      <Icon name={icons.undo_2}/>
    </Tool>
    <Tool label="Redo" shortcut="Y" aria-disabled={not game.can_redo} on.click={game.redo_move()}>
      <Icon name={icons.redo_2}/>
    </Tool>
    <Tool
      label="Start over"
      shortcut="R"
      aria-disabled={game.attempt.steps.is_empty()}
      on.click={game.start_over()}
    >
      <Icon name={icons.rotate_ccw}/>
    </Tool>
    if not game.is_trial {
      <Tool label="Hint" shortcut="H" aria-disabled={game.is_won} on.click={hint.ask()}>
        <Icon name={icons.lightbulb}/>
      </Tool>
    }
  </Bar>
}

pub view Bar(news: Str, complaint: Text?, children: view()) {
  <p role="status" class.complaint={complaint is not none}>{complaint else news}</p>
  <div class="buttons">children()</div>
}

// Callers set aria-disabled and not disabled, which would cost a button its focus and its keys.
pub view Tool(label: Str, shortcut: Str, children: view(), ...button) {
  <button aria-label={label} aria-keyshortcuts={shortcut} ...>
    children()
    {label}
    <kbd>{shortcut}</kbd>
  </button>
}
