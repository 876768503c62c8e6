// A click, drag or touch on the workshop's board.
import ./edits { Edit, Tool }
import ./grid { Square }

// How many pixels a pointer may slip in a click, even over the edge of its square.
const slip = 4.0

// Part of the window, in pixels.
pub data Area { left: F64, top: F64, right: F64, bottom: F64 }

// No other file can change its tool or its square. The board may move under the pointer, as when
// the press ends an entry that resizes it. So it's only a drag once the pointer has left `home`,
// which is where the square was. `corner` is where that drag has got to.
pub type Press {
  pub readonly tool: Tool,
  pub readonly square: Square,
  home: Area,
  corner: Square? = none,
}

pub fn Press.new(tool: Tool, square: Square, drawn_in: Area, x: F64, y: F64) -> Press {
  home = Area {
    left: min(drawn_in.left, x - slip),
    top: min(drawn_in.top, y - slip),
    right: max(drawn_in.right, x + slip),
    bottom: max(drawn_in.bottom, y + slip),
  }

  Press { tool, square, home }
}

pub fn Press.is_drag(self) -> Bool { @corner is not none }

pub fn Press.move_to(edit self, x: F64, y: F64, under_pointer: Square) {
  is_at_home = @home.left <= x <= @home.right and @home.top <= y <= @home.bottom
  if @is_drag() or not is_at_home { @corner = under_pointer }
}

pub fn Press.change(self) -> Edit {
  if @tool.is_laying() {
    :lay(@tool == :deck, @square, @corner else @square)
  } else {
    :use(@tool, @square)
  }
}
