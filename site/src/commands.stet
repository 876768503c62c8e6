// The keyboard.
import widgets/shortcuts { Command }
import ./game
import ./hint
import ./rules/grid { Direction }
import ./workshop/use_gap

pub type Action = step(Direction) | switch_twin | undo | redo | start_over | hint | use_gap

pub const all: List<Command<Action>> = [
  Command { id: :step(:up), label: "Step up", keys: "up" },
  Command { id: :step(:down), label: "Step down", keys: "down" },
  Command { id: :step(:left), label: "Step left", keys: "left" },
  Command { id: :step(:right), label: "Step right", keys: "right" },
  Command { id: :switch_twin, label: "Switch twin", keys: "x" },
  Command { id: :undo, label: "Undo", keys: "z" },
  Command { id: :redo, label: "Redo", keys: "y" },
  Command { id: :start_over, label: "Start over", keys: "r" },
  Command { id: :hint, label: "Hint", keys: "h" },
  Command { id: :use_gap, label: "Use a trial's gap", keys: "g" },
]

var listener = shortcuts.Listener()

pub fn press(event: KeyEvent) {
  chosen = @listener.press(event, all) else return
  match chosen {
    :step(direction) => game.step(direction)
    :switch_twin => game.select(game.selected.brother())
    :undo => game.undo_move()
    :redo => game.redo_move()
    :start_over => game.start_over()
    :hint => hint.ask()
    :use_gap => use_gap.accept()
  }
}
