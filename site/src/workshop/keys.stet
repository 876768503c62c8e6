// The workshop's keyboard. Enter and Space are the board's own, since buttons need them too.
import widgets/shortcuts { Command }
import ../rules/edits { Tool }
import ../rules/grid { Direction }
import ./bench

type Action = aim(Direction) | choose(Tool) | undo | redo

pub table key_for(tool: Tool) -> Str {
  :deck    => "d"
  :space   => "e"
  :remove  => "x"
  :castor  => "c"
  :pollux  => "p"
  :dwarf   => "1"
  :giant   => "2"
  :neutron => "3"
  :gate    => "g"
  :shuttle => "s"
  :tree    => "t"
}

const all: List<Command<Action>> = Direction.all.map(it => Command {
  id: Action.aim(it),
  label: "Go {it.name}",
  keys: it.name,
})
  + Tool.all.map(it => Command { id: Action.choose(it), label: it.label, keys: key_for(it) })
  + [
    Command { id: Action.undo, label: "Undo", keys: "z" },
    Command { id: Action.redo, label: "Redo", keys: "y" },
  ]

var listener = shortcuts.Listener()

pub fn press(event: KeyEvent) {
  chosen = @listener.press(event, all) else return
  match chosen {
    :aim(direction) => bench.move_cursor(direction)
    :choose(tool) => bench.choose(tool)
    :undo => bench.undo_edit()
    :redo => bench.redo_edit()
  }

  if chosen is :aim(_) | :choose(_) { Window.focus("plan") }
}
