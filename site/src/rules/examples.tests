// Drafts that several files' tests use.
import ./design { Design }
import ./draft { Draft }
import ./grid { Square }
import ./machines { Gate, Shuttle, Tree }
import ./sketch { route, sketch }

pub fn corridor(letters: Str = "rlrrll", title: Str = "Corridor", gap: Int = 1) -> Draft {
  Draft { title, design: Design.copy_of(sketch("B...o", gap: gap)), solution: route(letters) }
}

pub fn clockwork() -> Draft {
  start = sketch(
    "C~~...P.o",
    gap: 7,
    ages: (5, 0),
    gates: [Gate { square: Square(4, 0), shut_for: 6, open_for: 4, clock: 2 }],
    shuttles: [Shuttle { dock: Square(1, 0), heading: :right, reach: 1, pace: 4, clock: 4 }],
    trees: [Tree { square: Square(5, 0), ripe_at: 9, clock: 1 }],
  )

  Draft { title: "Clockwork", design: Design.copy_of(start), solution: route("lRRrRlR") }
}

// Everything is at its limit. The twins pace where time is at full speed, and meet at move 200.
pub fn largest() -> Draft {
  start = sketch(
    """
      C.P.......
      ..........
      ~~~~~~~~~~
      ..........
      ~~~~~~~~~~
      ..........
      ..........
      o.O.*.o.O*
      """,
    gap: 99,
    ages: (99, 0),
    gates: [1, 8].map(x => Gate { square: Square(x, 3), shut_for: 24, open_for: 24, clock: 99 }),
    shuttles: [2, 4].map(y => {
      Shuttle { dock: Square(0, y), heading: :right, reach: 9, pace: 24, clock: 99 }
    }),
    trees: [0, 99].map(clock => Tree { square: Square(clock / 11, 5), ripe_at: 99, clock }),
  )

  solution = route("{"du".repeat(99)}ll")
  Draft { title: "W".repeat(40), design: Design.copy_of(start), solution }
}
