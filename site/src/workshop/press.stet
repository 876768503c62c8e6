// A click, drag or touch on the workshop's board, and the edit that it asks for.
import ../rules/edits { Edit, Tool }
import ../rules/grid { Square }

// How many pixels a pointer may slip in a click, even over the edge of its square.
const slip = 4.0

// A mouse, a pen or a finger, and where it is in the window, in pixels.
pub data Pointer { id: Int, x: F64, y: F64 }

// Part of the window, in pixels.
pub data Area { left: F64, top: F64, right: F64, bottom: F64 }

// No other file can change its tool or its square. The board may move under the pointer, as when
// the press ends an entry that resizes it. So it's only a drag once the pointer has left `home`,
// which is where the square was. `corner` is where that drag has got to.
pub type Press {
  pub readonly tool: Tool,
  pub readonly square: Square,
  pub readonly pointer_id: Int,
  home: Area,
  corner: Square? = none,
}

pub fn Press.new(tool: Tool, square: Square, drawn_in: Area, pointer: Pointer) -> Press {
  home = Area {
    left: min(drawn_in.left, pointer.x - slip),
    top: min(drawn_in.top, pointer.y - slip),
    right: max(drawn_in.right, pointer.x + slip),
    bottom: max(drawn_in.bottom, pointer.y + slip),
  }

  Press { tool, square, pointer_id: pointer.id, home }
}

pub fn Press.is_drag(self) -> Bool { @corner is not none }

pub fn Press.moved(self, pointer: Pointer, heard_by: Square, under_pointer: Square) -> Press {
  if pointer.id != @pointer_id or heard_by != @square { return self }
  is_at_home = @home.left <= pointer.x <= @home.right and @home.top <= pointer.y <= @home.bottom
  if @is_drag() or not is_at_home { Press { ..self, corner: under_pointer } } else { self }
}

pub fn Press.change(self) -> Edit {
  if @tool.is_laying() {
    :lay(@tool == :deck, @square, @corner else @square)
  } else {
    :use(@tool, @square)
  }
}
