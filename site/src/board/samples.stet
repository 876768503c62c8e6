// Pieces as they're drawn away from any board, in the help and on the workshop's tools.
import ../rules/grid { Square }
import ../rules/machines { Gate, Shuttle, Tree }
import ../rules/world { Twin }

const anywhere = Square(0, 0)

pub const twin = Twin { square: anywhere }
pub const shut_gate = Gate { square: anywhere, shut_for: 1, open_for: 1 }
pub const shuttle = Shuttle { dock: anywhere, heading: :right, reach: 1, pace: 4 }
pub const ripe_tree = Tree { square: anywhere, ripe_at: 1, clock: 1 }
