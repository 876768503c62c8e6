import ./design { Design }
import ./examples { clockwork, corridor, largest }
import ./made { Flaw }
import ./puzzles
import ./sketch { route, sketch }

test "a link opens the puzzle that it was written for" {
  draft = each(corridor(), clockwork(), largest(), corridor(title: "é #?&%<b>🌟".repeat(4)))
  expect open(write(Made.check(draft))).draft == draft
}

test "each of the twelve makes a link to the same start" {
  puzzle = puzzles.all[each(0..puzzles.all.size)]
  design = Design.copy_of(puzzle.start)
  code = write(Made.check(Draft { title: puzzle.title, design, solution: puzzle.solution }))
  expect open(code).start == puzzle.start
}

test "a code that's cut short, added to or changed anywhere is damaged" {
  code = encode(corridor())
  expect open("{code}A") fails Damaged {}
  for at in 0..code.size {
    expect open(code[..at]) fails Damaged {}
    for other in ["A", "7", "é"] {
      if other == code[at..at + 1] { continue }
      expect open("{code[..at]}{other}{code[at + 1..]}") fails Damaged {}
    }
  }
}

test "a solution has to be lawful, and end at its first reunion" {
  expect open(encode(corridor("rrll", gap: 2))) fails Flaw.unsolved
  expect open(encode(corridor(each("", "rrl", "lrrll", "rrllr", "rrllrl")))) fails Flaw.unsolved
}

test "a link that breaks a rule is refused, though its solution works" {
  draft = each(
    Draft { ..corridor(), design: Design.copy_of(sketch("B...o......", gap: 1)) },
    Draft { ..largest(), solution: route("{"du".repeat(99)}lrll") },
    corridor("", gap: 0),
    corridor(title: ""),
    corridor(title: " "),
    corridor(title: "x".repeat(41)),
  )

  expect made.solves(draft.design.start() else panic("it has twins"), draft.solution)
  expect open(encode(draft)) fails Flaw.breaks_a_rule
}

test "a forged link's numbers can be of any size" (gap: Int, x: Int, reach: u32) {
  var draft = clockwork()
  draft.design.gap = gap
  draft.design.shuttles[0].dock.x = x
  draft.design.shuttles[0].reach = Int(reach) + 2
  expect open(encode(draft)) fails Flaw.breaks_a_rule
}

test "any draft reads back, and opening it never panics" (draft: Draft) {
  expect decode(encode(draft)) == draft
  opened = some(open(encode(draft)).draft) catch Flaw(_) { none }
  expect opened is none or opened == draft
}

test "a link that has already been sent still opens" {
  code = "g2wt_j5oTkhDb3JyaWRvconRDSES5T2tQQ1i2Glxp3H5-vqCi634sgAAYIGvmWFFAQEBAQGCi634sgAAoQP5GlA78KYAwHSEgout-LIEAAFgYILRDa1BAACmAnsABxjA0Q3ABlXA0Q3AOv7A0Q3ABlXA0Q3ABlXA0Q3AOv7A0Q3AOv463bfd28e"
  expect open(code).draft == corridor()
}
