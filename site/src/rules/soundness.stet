// What's wrong with a design, if anything.
import ./design { Design }
import ./gravity { Ticks }
import ./grid { Square }
import ./laws
import ./machines { Shuttle }
import ./world { Who, World }

pub table Fault   | sentence: Str {
  no_castor       | "Castor isn't on the board."
  no_pollux       | "Pollux isn't on the board."
  off_deck        | "Twins, stars, gates and trees need deck under them."
  crowded         | "Only the twins may share a square."
  track_off_board | "A shuttle's track runs off the board."
  track_over_deck | "A shuttle's track has to be over empty space."
  tracks_cross    | "Two shuttles' tracks can't share a square."
  reunited        | "The twins start at a reunion. Part them, or change the gap."
}

pub fn faults(design: Design) -> List<Fault> {
  claim result.is_empty() == is_sound(design)

  Fault.all.filter(fault => has(design, fault))
}

fn has(design: Design, fault: Fault) -> Bool {
  claim result == not is_free_of(design, fault)

  match fault {
    :no_castor => design.castor is none
    :no_pollux => design.pollux is none
    else => not squares_at(design, fault).is_empty()
  }
}

// A track that runs off the board is marked at its dock.
pub fn squares_at(design: Design, fault: Fault) -> List<Square> {
  match fault {
    :no_castor | :no_pollux => []
    :off_deck => standing(design).filter(it => not design.decks.has(it))
    :crowded => repeated(standing(design))
    :track_off_board => design.shuttles
      .filter(shuttle => not shuttle.track().all(it => design.is_on_board(it)))
      .map(shuttle => shuttle.dock)
    :track_over_deck => tracks(design).filter(it => design.decks.has(it))
    :tracks_cross => repeated(tracks(design))
    :reunited => if design.start()?.is_reunion() == true { twins(design) } else { [] }
  }
}

// A square that the twins share is listed once.
fn twins(design: Design) -> List<Square> {
  match (design.castor, design.pollux) {
    (some(castor), some(pollux)) if castor != pollux => [castor, pollux]
    (some(square), _) | (_, some(square)) => [square]
    else => []
  }
}

fn standing(design: Design) -> List<Square> {
  design.stars.map(it => it.square)
    + design.gates.map(it => it.square)
    + design.trees.map(it => it.square)
    + twins(design)
}

pub fn tracks(design: Design) -> List<Square> { design.shuttles.flat_map(it => it.track()) }

fn repeated(squares: [Square]) -> List<Square> {
  claim result.is_empty() == are_distinct(squares)

  squares.filter(square => squares.count(it => it == square) > 1)
}

pub spec fn is_sound(design: Design) -> Bool {
  every fault: Fault { is_free_of(design, fault) }
}

// The rules as README.md gives them.
spec fn is_free_of(design: Design, fault: Fault) -> Bool {
  others = design.stars.map(it => it.square)
    + design.gates.map(it => it.square)
    + design.trees.map(it => it.square)

  match fault {
    :no_castor => design.castor is not none
    :no_pollux => design.pollux is not none
    :off_deck => (every it in others { design.decks.has(it) })
      and (every who: Who {
        if design.square_of(who) is some(it) { design.decks.has(it) }
      })
    :crowded =>
      are_distinct(others) and (every it in others { design.castor != it and design.pollux != it })
    :track_off_board => every shuttle in design.shuttles {
      every it in shuttle.track() { design.is_on_board(it) }
    }
    :track_over_deck => every shuttle in design.shuttles {
      every steps in 0..=shuttle.reach { not design.decks.has(shuttle.stop(steps)) }
    }
    :tracks_cross => are_distinct(design.shuttles.flat_map(it => it.track()))
    :reunited => design.castor is none
      or design.castor != design.pollux
      or design.ages.castor - design.ages.pollux != design.gap
  }
}

spec fn are_distinct(squares: [Square]) -> Bool {
  every i, a in squares {
    every j, b in squares { i == j or a != b }
  }
}

// This is what the laws need, to keep a twin from ever being in empty space or inside a star.
pub proof fn a_sound_start_is_safe_to_play(design: Design, start: World, later: Ticks) {
  require is_sound(design) and identical(design.start(), some(start))

  claim start.decks.has(start.castor.square) and start.decks.has(start.pollux.square)
  claim laws.stars_stand_alone(start)
  claim every it in start.shuttles { not start.decks.has(Shuttle { ..it, clock: later }.square()) }
}
