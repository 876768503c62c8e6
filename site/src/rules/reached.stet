// Making the gap that a trial has reached into the one that its draft asks for.
import ./design { Design, Setting }
import ./draft { Draft, longest_solution }
import ./made { Made }
import ./moves { Move }
import ./world { World }

// `outdated` is for a route that wasn't played on this draft, as when another tab has edited it.
pub type Obstacle = too_wide | too_long | starts_reunited | outdated

// The twins may have met at `gap` earlier in the route too. No move can follow a reunion, so the
// solution ends at the first such meeting.
pub fn with_gap(draft: Draft, gap: Int, route: [Move]) -> Made {
  if not Setting.gap.allows(gap) { fail Obstacle.too_wide }
  if route.size > longest_solution { fail Obstacle.too_long }

  design = Design { ..draft.design, gap }
  start = design.start() else fail Obstacle.outdated
  if start.is_reunion() { fail Obstacle.starts_reunited }

  length = moves_to_reunion(start, route) else fail Obstacle.outdated
  Made.check(Draft { ..draft, design, solution: route[..length] }) catch _ {
    fail Obstacle.outdated
  }
}

// Returns none if the route runs out, or a move is refused, before any reunion.
fn moves_to_reunion(world: World, route: [Move]) -> Int? {
  if world.is_reunion() { return 0 }
  next = try moves.play(world, try route.first())
  1 + (try moves_to_reunion(next, route[1..]))
}
