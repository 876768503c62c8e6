// The game's news and buttons.
import icons { Icon }
import ./bar { Bar, ShortcutButton, UndoAndRedo }
import ./game
import ./hint
import ./words

pub view Controls() {
  <Bar
    news={hint.shown?.text() else words.news(game.attempt, game.selected)}
    complaint={game.complaint}
  >
    <ShortcutButton
      label="Switch twin"
      shortcut="X"
      class="switch {game.selected.name}"
      on.click={game.select(game.selected.brother())}
    >
      <Icon name={icons.arrow_left_right}/>
    </ShortcutButton>
    <UndoAndRedo
      can_undo={game.can_undo}
      can_redo={game.can_redo}
      on.undo={game.undo_move()}
      on.redo={game.redo_move()}
    />
    <ShortcutButton
      label="Start over"
      shortcut="R"
      aria-disabled={game.attempt.steps.is_empty()}
      on.click={game.start_over()}
    >
      <Icon name={icons.rotate_ccw}/>
    </ShortcutButton>
    if not game.is_trial {
      <ShortcutButton label="Hint" shortcut="H" aria-disabled={game.is_won} on.click={hint.ask()}>
        <Icon name={icons.lightbulb}/>
      </ShortcutButton>
    }
  </Bar>
}
