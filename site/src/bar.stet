// The line of news under a board, and the buttons below it, in the game and in the workshop.
import icons { Icon }

pub view Bar(news: Str, complaint: Text?, children: view()) {
  <p role="status" class.complaint={complaint is not none}>{complaint else news}</p>
  <div class="buttons">children()</div>
}

pub view UndoAndRedo(can_undo: Bool, can_redo: Bool, on.undo, on.redo) {
  <ShortcutButton label="Undo" shortcut="Z" aria-disabled={not can_undo} on.click={on.undo()}>
    <Icon name={icons.undo_2}/>
  </ShortcutButton>
  <ShortcutButton label="Redo" shortcut="Y" aria-disabled={not can_redo} on.click={on.redo()}>
    <Icon name={icons.redo_2}/>
  </ShortcutButton>
}

// Callers set aria-disabled and not disabled, which would cost a button its focus and its keys.
pub view ShortcutButton(label: Str, shortcut: Str, children: view(), ...button) {
  <button aria-label={label} aria-keyshortcuts={shortcut} ...>
    children()
    {label}
    <kbd>{shortcut}</kbd>
  </button>
}
