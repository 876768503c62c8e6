// A player's puzzle that has passed every check. Only these are shared, listed or opened.
import ./draft { Draft }
import ./moves { Move }
import ./soundness { is_sound }
import ./world { World }

// Other files can only get one from `check`.
pub type Made { pub readonly draft: Draft, pub readonly start: World }

pub type Flaw = breaks_a_rule | unsolved

pub fn Made.check(draft: Draft) -> Made {
  claim if succeeds {
    result.draft == draft and draft.design.start() == result.start
  }

  claim if succeeds { draft.design.is_within_limits() and is_sound(draft.design) }
  claim if succeeds {
    1 <= draft.title.char_count() <= 40 and 1 <= draft.solution.size <= 200
  }

  claim if succeeds { solves(result.start, draft.solution) }

  // Nothing is refused without cause.
  claim if draft.is_within_limits() and is_sound(draft.design) {
    draft.design.start() is some(start) and succeeds == solves(start, draft.solution)
  }

  if not draft.is_within_limits() or not soundness.faults(draft.design).is_empty() {
    fail Flaw.breaks_a_rule
  }

  start = draft.design.start() else panic("a sound design has both twins")
  if not solves(start, draft.solution) { fail Flaw.unsolved }
  Made { draft, start }
}

pub fn Made.par(self) -> Int { @draft.solution.size }

pub fn Made.titled_as(self, other: Made) -> Made {
  claim result.start == @start and result.draft == Draft { ..@draft, title: other.draft.title }

  Made { ..self, draft: Draft { ..@draft, title: other.draft.title } }
}

// Whether every move is allowed, and the last one, and no other, makes a reunion.
pub fn solves(world: World, route: [Move]) -> Bool {
  claim result == leads_to_reunion(world, route)

  if route.is_empty() or world.is_reunion() { return route.is_empty() and world.is_reunion() }
  next = moves.play(world, route[0]) else return false
  solves(next, route[1..])
}

spec fn leads_to_reunion(world: World, route: [Move]) -> Bool {
  move = route.first() else return world.is_reunion()
  not world.is_reunion()
    and moves.play(world, move) is some(next)
    and leads_to_reunion(next, route[1..])
}
