// A click, drag or touch on the workshop's board.
import ./edits { Edit, Tool }
import ./grid { Square }

// No other file can change its tool or its square. `corner` is where a drag has got to.
pub type Press { pub readonly tool: Tool, pub readonly square: Square, corner: Square? = none }

pub fn Press.new(tool: Tool, square: Square) -> Press { Press { tool, square } }

pub fn Press.move_to(edit self, under_pointer: Square) { @corner = under_pointer }

pub fn Press.change(self) -> Edit {
  if @tool.is_laying() {
    :lay(@tool == :deck, @square, @corner else @square)
  } else {
    :use(@tool, @square)
  }
}
