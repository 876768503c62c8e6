// Looks for a way to a reunion. It tries the most promising worlds first, so the route that it
// finds is short, but may not be the shortest.
import ./fingerprint { Fingerprint, fingerprint }
import ./moves { Move, every_move }
import ./world { World }

data Lead { world: World, route: List<Move>, cost: Int }

fn Lead.new(take world: World, take route: List<Move>) -> Lead {
  distance = world.castor.square.steps_to(world.pollux.square)
  gap_error = (world.gap() - world.requested_gap).abs()
  cost = 2 * route.size + 3 * distance + gap_error
  Lead { world, route, cost }
}

fn is_better(a: Lead, b: Lead) -> Bool { a.cost < b.cost }

pub type Search { leads: Heap<Lead>, seen: Set<Fingerprint> }

pub fn Search.new(start: World) -> Search {
  Search { leads: Heap.of([Lead(start, [])], is_better), seen: Set.of([fingerprint(start)]) }
}

// Follows up to `effort` more leads, and returns a route if one turns up. The work comes in pieces
// so that a page can stay responsive.
pub fn Search.advance(edit self, effort: Int) -> List<Move>? {
  for _ in 0..effort {
    lead = try @leads.pop(is_better)
    for move in every_move {
      next = moves.play(lead.world, move) else continue
      if next.is_reunion() { return lead.route + [move] }
      if @seen.add(fingerprint(next)) { @leads.push(Lead(next, lead.route + [move]), is_better) }
    }
  }

  none
}
