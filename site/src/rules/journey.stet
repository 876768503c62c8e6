// One attempt at a puzzle: the world as it stands, and the record of both lives so far.
import bytes { Bytes }
import json { Json }
import ./gravity { Ticks, full_rate }
import ./moves { Move }
import ./world { Who, World }

pub data Ages { castor: Ticks, pollux: Ticks }
pub Ages is Bytes, Json

pub fn Ages.of(self, who: Who) -> Ticks {
  claim if who == :castor { result == @castor }
  claim if who == :pollux { result == @pollux }

  if who == :castor { @castor } else { @pollux }
}

pub fn Ages.gap(self) -> Int { @castor - @pollux }

pub fn ages_in(world: World) -> Ages {
  claim result.castor == world.castor.clock and result.pollux == world.pollux.clock

  Ages { castor: world.castor.clock, pollux: world.pollux.clock }
}

pub data Step { move: Move, is_push: Bool }

// `lives` has the twins' ages at the start, and then after each step. It's what the chart draws.
pub type Journey {
  pub readonly world: World,
  pub readonly steps: List<Step>,
  pub readonly lives: List<Ages>,
}
  claim @lives.size == @steps.size + 1
  claim @lives[@steps.size] == ages_in(@world)
  // Neither life ever goes backward, or faster than time does far from any star.
  claim every i in 1..@lives.size {
    0 <= @lives[i].castor - @lives[i - 1].castor <= full_rate
      and 0 <= @lives[i].pollux - @lives[i - 1].pollux <= full_rate
  }

pub fn Journey.new(start: World) -> Journey {
  claim identical(result.world, start) and result.steps.is_empty()

  Journey { world: start, steps: [], lives: [ages_in(start)] }
}

// Returns false if the move is refused, or the journey is already over.
pub fn Journey.play(edit self, move: Move) -> Bool {
  claim result == (not old @world.is_reunion() and moves.refusal(old @world, move) is none)
  claim if not result { identical(self, old self) }
  claim if result { identical(some(@world), moves.play(old @world, move)) }
  claim if result { @lives == old @lives + [ages_in(@world)] }
  claim every who: Who {
    if result {
      @last_gain(who) == @world.twin(who).clock - (old @world).twin(who).clock
    }
  }

  // The steps give the score, and the chart's marks for pushes.
  spec pushes = any star in old @world.stars { star.square == move.target(old @world) }
  claim if result { @steps == old @steps + [Step { move, is_push: pushes }] }

  if @world.is_reunion() { return false }
  next = moves.play(@world, move) else return false
  @steps.push(Step { move, is_push: @world.has_star(move.target(@world)) })
  @lives.push(ages_in(next))
  @world = next
  true
}

pub fn Journey.route(self) -> List<Move> { @steps.map(step => step.move) }

pub fn Journey.has_met_at_another_gap(self) -> Bool {
  claim result
    == (@steps.size > 0
      and @world.castor.square == @world.pollux.square
      and @world.castor.clock != @world.pollux.clock + @world.requested_gap)

  not @steps.is_empty() and @world.are_together() and not @world.is_reunion()
}

// How much a twin aged in the latest move, which is 0 before the first.
pub fn Journey.last_gain(self, who: Who) -> Int {
  @lives[@steps.size].of(who) - @lives[max(0, @steps.size - 1)].of(who)
}
