// Making the gap that a trial has reached into the one that its draft asks for.
import ./design { Design, Setting }
import ./draft { Draft, longest_solution }
import ./made { Made }
import ./moves { Move }
import ./soundness { is_sound }
import ./world { World }

// `outdated` is for a route that wasn't played on this draft, as when another tab has edited it.
pub type Obstacle = too_wide | too_long | starts_reunited | outdated

// The twins may have met at `gap` earlier in the route too. No move can follow a reunion, so the
// solution ends at the first such meeting.
pub fn with_gap(draft: Draft, gap: Int, route: [Move]) -> Made {
  spec wanted = Design { ..draft.design, gap }
  claim if succeeds {
    result.draft == Draft { ..draft, design: wanted, solution: route[..result.par()] }
  }

  // What's shared can be played, and solved in its par.
  claim if succeeds {
    is_sound(result.draft.design)
      and result.draft.design.start() == result.start
      and made.solves(result.start, result.draft.solution)
  }

  claim if succeeds { -99 <= gap <= 99 and 1 <= result.par() <= route.size <= 200 }

  // A gap that a trial of this draft has reached is only refused for the reasons in README.md.
  claim if draft.is_within_limits()
      and is_sound(draft.design)
      and draft.design.start() is some(tried)
      and meets_at(tried, gap, route) {
    fails == (gap < -99 or gap > 99 or route.size > 200 or meets_at(tried, gap, []))
  }

  if not Setting.gap.allows(gap) { fail Obstacle.too_wide }
  if route.size > longest_solution { fail Obstacle.too_long }

  design = Design { ..draft.design, gap }
  start = design.start() else fail Obstacle.outdated
  if start.is_reunion() { fail Obstacle.starts_reunited }

  proof if draft.design.start() is some(tried) and meets_at(tried, gap, route) {
    the_request_changes_no_move(tried, gap, route)
  }

  length = moves_to_reunion(start, route) else fail Obstacle.outdated
  Made.check(Draft { ..draft, design, solution: route[..length] }) catch _ {
    fail Obstacle.outdated
  }
}

// Returns none if the route runs out, or a move is refused, before any reunion.
fn moves_to_reunion(world: World, route: [Move]) -> Int? {
  claim if result is some(length) {
    0 <= length <= route.size and made.solves(world, route[..length])
  }

  claim if meets_at(world, world.requested_gap, route) { result is not none }

  if world.is_reunion() { return 0 }
  next = try moves.play(world, try route.first())
  1 + (try moves_to_reunion(next, route[1..]))
}

// Whether every move is allowed, and they leave the twins on one square with Castor `gap` older.
spec fn meets_at(world: World, gap: Int, route: [Move]) -> Bool {
  move = route.first()
    else return world.castor.square == world.pollux.square
      and world.castor.clock == world.pollux.clock + gap
  moves.play(world, move) is some(next) and meets_at(next, gap, route[1..])
}

proof fn the_request_changes_no_move(world: World, gap: Int, route: [Move]) {
  require meets_at(world, gap, route)

  claim meets_at(World { ..world, requested_gap: gap }, gap, route)

  if route.first() is some(move) and moves.play(world, move) is some(next) {
    the_request_changes_no_move(next, gap, route[1..])
  }
}
