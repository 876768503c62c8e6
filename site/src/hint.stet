// Hints, which point out one move at a time.
import ./game
import ./rules/moves { Move }
import ./rules/search { Search }

const leads_per_frame = 200
const most_frames = 100

// `lost` has the number of the latest move from which a way on is known.
pub type Hint = thinking | move(Move) | lost(Int)

// A hint is about one turn, and lapses as soon as the game has changed.
var latest: (Int, Hint)? = none

pub live shown: Hint? = if @latest is some((turn, hint)) and turn == game.turn {
  hint
} else {
  none
}

pub live move: Move? = if @shown is some(:move(suggested)) { suggested } else { none }

// A whole route to a reunion. Its first `strayed` moves are the player's own, so they may be a
// detour.
data Route { moves: List<Move>, strayed: Int = 0 }

// The route that was last found in each puzzle. A player who follows the hints stays on it, where a
// fresh search at each move could lead in circles.
var found_routes = Map<Text, Route>()

fn shared_length(a: [Move], b: [Move]) -> Int {
  var length = 0
  while length < min(a.size, b.size) and a[length] == b[length] { length += 1 }
  length
}

// Of the known routes to a reunion, returns the one that these moves kept to for longest.
fn closest_route(key: Str, played: [Move]) -> Route {
  solution = Route { moves: game.puzzle.solution }
  found = @found_routes.get(key) else return solution
  is_closer = shared_length(found.moves, played) > shared_length(solution.moves, played)
  if is_closer { found } else { solution }
}

// A hint shares its line with the game's complaints, and one of those would hide it.
fn show(hint: Hint) {
  game.clear_complaint()
  @latest = (game.turn, hint)
}

fn suggest(suggested: Move) {
  game.select(suggested.who)
  show(:move(suggested))
}

pub action ask() {
  restart if running

  if game.is_won { return }

  // A trial has no hints.
  :chosen(asked_about) = game.source else return
  key = asked_about.key()
  played = game.attempt.route()
  route = closest_route(key, played)
  followed = shared_length(route.moves, played)
  is_on_route = followed == played.size
  if is_on_route and followed >= route.strayed {
    suggest(route.moves[followed])
    return
  }

  turn = copy game.turn
  show(:thinking)
  var search = Search(game.attempt.world)
  for _ in 0..most_frames {
    _ = await Window.next_frame()
    if game.turn != turn { return }
    rest = search.advance(leads_per_frame) else continue

    // A route is only left for a shorter one, so each hint comes nearer to the end.
    if is_on_route and route.moves.size <= played.size + rest.size { break }
    @found_routes[key] = Route { moves: played + rest, strayed: played.size }
    suggest(rest[0])
    return
  }

  if is_on_route { suggest(route.moves[followed]) } else { show(:lost(followed)) }
}

pub fn Hint.text(self) -> Text {
  match self {
    :thinking => "Looking for a way…"
    :move(suggested) => "Try moving {suggested.who.label} {suggested.direction.name}."
    :lost(0) => "No way turned up from here. Start over, and ask again."
    :lost(known) => "No way turned up from here. Undo back to move {known}, and ask again."
  }
}
