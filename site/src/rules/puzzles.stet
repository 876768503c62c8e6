// The puzzles. sketch.stet explains the pictures and the routes.
import ./grid { Square }
import ./machines { Gate, Shuttle, Tree }
import ./moves { Move }
import ./sketch { route, sketch }
import ./world { World }

// Scores and attempts are saved under `title`, so a puzzle that's renamed loses them.
pub data Puzzle { title: Text, story: Text, start: World, solution: List<Move> }

pub fn Puzzle.par(self) -> Int { @solution.size }

pub const all: List<Puzzle> = [
  paradox,
  heavy_lifting,
  catching_up,
  opening_hours,
  stopped_clock,
  night_ferry,
  slow_fruit,
  blink,
  missed_connection,
  late_harvest,
  two_locks,
  homecoming,
]

const paradox = Puzzle {
  title: "The Twin Paradox",
  story: "Each square's number is how many ticks a clock there gains with every move. Send Pollux toward the star, where time runs slowly, and bring him back younger.",
  start: sketch(
    """
      ~.....~
      .......
      .B...O.
      .......
      ~.....~
      """,
    gap: 4,
  ),
  solution: route("rrll"),
}

const heavy_lifting = Puzzle {
  title: "Heavy Lifting",
  story: "Walk into a star to push it. Its pool of slow time goes with it, and whoever pushes stays young.",
  start: sketch(
    """
      ~..~~..~
      ...~~...
      .C.o....
      ...~~.P.
      ~..~~..~
      """,
    gap: -6,
  ),
  solution: route("RRRRRD"),
}

const catching_up = Puzzle {
  title: "Catching Up",
  story: "Castor has got ahead of his brother. No clock runs backward, so he'll have to linger somewhere slow.",
  start: sketch(
    """
      ~~...~~
      C..O..P
      ~.....~
      ~~...~~
      """,
    gap: 0,
    ages: (12, 0),
  ),
  solution: route("RRURDRRR"),
}

const opening_hours = Puzzle {
  title: "Opening Hours",
  story: "A gate opens and shuts by its own clock. There's no standing still, so to pass the time, move the other twin.",
  start: sketch(
    """
      ~...~...~
      ....~....
      .B.....O.
      ....~....
      ~...~...~
      """,
    gap: 7,
    gates: [Gate { square: Square(4, 2), shut_for: 12, open_for: 8 }],
  ),
  solution: route("RRrrrrRrRR"),
}

const stopped_clock = Puzzle {
  title: "The Stopped Clock",
  story: "Stars add up, and these two have brought time to a stop. The gate is four ticks from opening, and has been forever.",
  start: sketch(
    """
      ~.P...~
      ~.....~
      ~~~.~~~
      ...O...
      .C.o...
      ~.....~
      """,
    gap: -10,
    gates: [Gate { square: Square(3, 2), shut_for: 4, open_for: 8 }],
  ),
  solution: route("rRRLUdddR"),
}

const night_ferry = Puzzle {
  title: "The Night Ferry",
  story: "A shuttle advances whenever its clock has gained enough, and takes its rider along. Keep the other twin walking while it crosses.",
  start: sketch(
    """
      ~..~~~..~
      .C.~~~...
      ...~~~.o.
      ~..~~~.P~
      """,
    gap: 3,
    shuttles: [Shuttle { dock: Square(3, 1), heading: :right, reach: 2, pace: 4, clock: 8 }],
  ),
  solution: route("RuRdRRDD"),
}

const slow_fruit = Puzzle {
  title: "Slow Fruit",
  story: "A neutron star is too heavy to push on an empty stomach. Stand under the tree when it's ripe, and you're strong for good.",
  start: sketch(
    """
      ~..~~~~~
      ...~~~..
      C....*..
      ...~~~.P
      ~..~~~~~
      """,
    gap: 8,
    trees: [Tree { square: Square(2, 0), ripe_at: 20 }],
  ),
  solution: route("RRUUlDDRRRRD"),
}

const blink = Puzzle {
  title: "Blink and You Miss It",
  story: "This gate is open for just two ticks in every eight. At full speed, its clock jumps right over them.",
  start: sketch(
    """
      ~....~..~
      .o...~...
      C.......P
      .....~...
      ~...~~..~
      """,
    gap: -8,
    gates: [Gate { square: Square(5, 2), shut_for: 6, open_for: 2 }],
  ),
  solution: route("lURRRllDDlUR"),
}

const missed_connection = Puzzle {
  title: "Missed Connection",
  story: "The two shuttles keep perfect time, so they never meet in the middle. Throw one of them out of step.",
  start: sketch(
    """
      ~..~~~~..
      C..~~~~.P
      .o.~~~~..
      ~..~~~~~~
      """,
    gap: 0,
    shuttles: [
      Shuttle { dock: Square(3, 1), heading: :right, reach: 1, pace: 4 },
      Shuttle { dock: Square(5, 1), heading: :right, reach: 1, pace: 4 },
    ],
  ),
  solution: route("DRUUllllduuR"),
}

const late_harvest = Puzzle {
  title: "Late Harvest",
  story: "Nothing ripens where time stands still. Think about where the small star should end up, since you can't pull it back.",
  start: sketch(
    """
      ~...~~~~~
      ..o.~~...
      C....*...
      ....~~..P
      ~..~~~~~~
      """,
    gap: -5,
    trees: [Tree { square: Square(3, 1), ripe_at: 8 }],
  ),
  solution: route("URURlDlDURDRRRD"),
}

const two_locks = Puzzle {
  title: "Two Locks",
  story: "Each twin has a star, and a gate that hardly ever opens. The giant reaches further than you'd think.",
  start: sketch(
    """
      ...~.~...
      .o.....O.
      .C.~.~.P.
      ...~~~...
      """,
    gap: 4,
    gates: [
      Gate { square: Square(3, 1), shut_for: 6, open_for: 2 },
      Gate { square: Square(5, 1), shut_for: 7, open_for: 1 },
    ],
  ),
  solution: route("RULulRllll"),
}

const homecoming = Puzzle {
  title: "Homecoming",
  story: "Castor has been away for a long time. Use everything that you've learned, and bring him home a twin again.",
  start: sketch(
    """
      ~..~~~...
      .O.~~~...
      C..~~~...
      ~~~~~~~.~
      ..~~~~~*~
      .P.......
      ~..~~~...
      """,
    gap: 0,
    ages: (24, 0),
    gates: [Gate { square: Square(3, 5), shut_for: 6, open_for: 2 }],
    shuttles: [Shuttle { dock: Square(3, 1), heading: :right, reach: 2, pace: 4 }],
    trees: [Tree { square: Square(8, 0), ripe_at: 24 }],
  ),
  solution: route("UDuRRURduRURRDDLDDDLLLLLLU"),
}
