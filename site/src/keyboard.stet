// The keys of the game and of the workshop. In the workshop, Enter and Space are the board's own,
// since buttons need them too.
import widgets/shortcuts { Command }
import ./game
import ./hint
import ./navigation
import ./rules/edits { Tool }
import ./rules/grid { Direction }
import ./workshop/bench
import ./workshop/use_gap

var listener = shortcuts.Listener()

pub fn hear(event: KeyEvent) {
  if navigation.is_building {
    act_in_workshop(@listener.press(event, workshop_commands) else return)
  } else {
    act_in_game(@listener.press(event, game_commands) else return)
  }
}

pub type GameAction = step(Direction) | switch_twin | undo | redo | start_over | hint | use_gap

pub const game_commands: List<Command<GameAction>> = [
  Command { id: :step(:up), label: "Step up", keys: "up" },
  Command { id: :step(:down), label: "Step down", keys: "down" },
  Command { id: :step(:left), label: "Step left", keys: "left" },
  Command { id: :step(:right), label: "Step right", keys: "right" },
  Command { id: :switch_twin, label: "Switch twin", keys: "x" },
  Command { id: :undo, label: "Undo", keys: "z" },
  Command { id: :redo, label: "Redo", keys: "y" },
  Command { id: :start_over, label: "Start over", keys: "r" },
  Command { id: :hint, label: "Hint", keys: "h" },
  Command { id: :use_gap, label: "Use a trial's gap", keys: "g" },
]

fn act_in_game(chosen: GameAction) {
  match chosen {
    :step(direction) => game.step(direction)
    :switch_twin => game.select(game.selected.brother())
    :undo => game.undo_move()
    :redo => game.redo_move()
    :start_over => game.start_over()
    :hint => hint.ask()
    :use_gap => use_gap.accept()
  }
}

type WorkshopAction = aim(Direction) | choose(Tool) | undo | redo

pub table key_for(tool: Tool) -> Str {
  :deck    => "d"
  :space   => "e"
  :remove  => "x"
  :castor  => "c"
  :pollux  => "p"
  :dwarf   => "1"
  :giant   => "2"
  :neutron => "3"
  :gate    => "g"
  :shuttle => "s"
  :tree    => "t"
}

const workshop_commands: List<Command<WorkshopAction>> = Direction.all.map(it => Command {
  id: WorkshopAction.aim(it),
  label: "Go {it.name}",
  keys: it.name,
})
  + Tool.all.map(it => Command {
    id: WorkshopAction.choose(it),
    label: it.label,
    keys: key_for(it),
  })
  + [
    Command { id: WorkshopAction.undo, label: "Undo", keys: "z" },
    Command { id: WorkshopAction.redo, label: "Redo", keys: "y" },
  ]

fn act_in_workshop(chosen: WorkshopAction) {
  match chosen {
    :aim(direction) => bench.move_cursor(direction)
    :choose(tool) => bench.choose(tool)
    :undo => bench.undo_edit()
    :redo => bench.redo_edit()
  }

  if chosen is :aim(_) | :choose(_) { Window.focus("plan") }
}
