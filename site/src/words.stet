// The sentences that describe a game.
import ./rules/design { Design, Setting }
import ./rules/draft { longest_solution }
import ./rules/gravity
import ./rules/grid { Square }
import ./rules/journey { Journey }
import ./rules/moves { Refusal }
import ./rules/reached { Obstacle }
import ./rules/world { Who, World }

pub fn ticks(count: Int) -> Text { count.with_noun("tick", "ticks") }

// This reads well after "with", as in "with Pollux 3 ticks older".
pub fn gap(castors_lead: Int) -> Text {
  if castors_lead == 0 { return "both the same age" }
  elder = if castors_lead > 0 { Who.castor } else { Who.pollux }
  "{elder.label} {ticks(castors_lead.abs())} older"
}

// Machines of one kind are lettered if there are several. `index` is this one's place among them.
pub fn letter(index: Int, count: Int) -> Char? {
  if count > 1 { Char(u8('A' + index)) } else { none }
}

pub fn lettered(noun: Str, index: Int, count: Int) -> Text {
  if letter(index, count) is some(it) { "{noun} {it}" } else { noun }
}

// Says what's still to be done.
pub fn advice(world: World) -> Text {
  shortfall = world.requested_gap - world.gap()
  if world.is_reunion() { return "The gap is exact, and they're together." }
  if shortfall == 0 { return "The gap is exact. Keep it so until they meet." }

  behind = if shortfall > 0 { Who.castor } else { Who.pollux }
  "{behind.label} has to gain {ticks(shortfall.abs())} on {behind.brother().label}."
}

pub table refusal(reason: Refusal) -> Str {
  :empty_space  => "There's nothing to stand on there."
  :gate_shut    => "That gate is shut until its own clock opens it."
  :too_heavy    => "Only a twin who has eaten fruit can push a neutron star."
  :star_blocked => "A star needs a bare square to slide onto."
}

// This reads well after "since".
pub table obstacle(reason: Obstacle) -> Text {
  :too_wide        => "it's more than {ticks(Setting.gap.most)}"
  :too_long        => "the trial has passed {longest_solution} moves"
  :starts_reunited => "the twins would start at a reunion"
  :outdated        => "the draft has changed"
}

// Says what has just happened, or what to do about it.
pub fn news(journey: Journey, selected: Who) -> Text {
  world = journey.world
  if world.is_reunion() { return "Reunited, with {gap(world.gap())}!" }
  if journey.steps.is_empty() {
    return "Move {selected.label} with the arrow keys, or pick a square beside him."
  }

  if not moves.can_move(world, selected) {
    if not moves.can_move(world, selected.brother()) {
      return "Neither twin can move, so undo or start over."
    }

    return "{selected.label} can't step anywhere. Move {selected.brother().label} to pass the time."
  }

  if world.are_together() {
    return "They've met with {gap(world.gap())}, but they need {gap(world.requested_gap)}."
  }

  "Castor aged {ticks(journey.last_gain(:castor))}, and Pollux aged {journey.last_gain(:pollux)}."
}

pub fn score(move_count: Int, par: Int) -> Text {
  taken = move_count.with_noun("move", "moves")
  if move_count < par { return "★ {taken}, which beats par." }
  if move_count > par { "{taken}. It can be done in {par}." } else { "★ {taken}, which makes par." }
}

// A square of the draft, for someone who can't see it.
pub fn square(design: Design, here: Square) -> Text {
  rate = gravity.rate_among(design.stars, here)
  var parts: List<Text> = [
    if design.decks.has(here) { "deck at rate {rate}" } else { "empty space" },
  ]
  for who in Who.all {
    if design.square_of(who) == here { parts.push(who.label) }
  }

  for star in design.stars {
    if star.square == here { parts.push(star.kind.label) }
  }

  if design.gates.any(it => it.square == here) { parts.push("gate") }
  if design.shuttles.any(it => it.dock == here) { parts.push("shuttle's dock") }
  if design.trees.any(it => it.square == here) { parts.push("tree") }
  "Column {here.x + 1}, row {here.y + 1}: {parts.join(", ")}."
}
