// What players already have in their browsers. It's written out as the page saved it, and not made
// by today's code, so that a change to a key or a format fails here.
import test_tabs { BrowserTab, open_blank_tab }
import ../helpers { address_of, listing, play, remove_puzzle, shared, text_of, titles_in }
import ../rules/examples { corridor }
import ../rules/puzzle_key

with test_tabs

const corridor_code = "g2wt_j5oTkhDb3JyaWRvconRDSES5T2tQQ1i2Glxp3H5-vqCi634sgAAYIGvmWFFAQEBAQGCi634sgAAoQP5GlA78KYAwHSEgout-LIEAAFgYILRDa1BAACkAnsABxjA0Q3ABlXA0Q3ABlXA0Q3AOv7A0Q3AOv489775777"
const corridor_at_par_6_code = "g2wt_j5oTkhDb3JyaWRvconRDSES5T2tQQ1i2Glxp3H5-vqCi634sgAAYIGvmWFFAQEBAQGCi634sgAAoQP5GlA78KYAwHSEgout-LIEAAFgYILRDa1BAACmAnsABxjA0Q3ABlXA0Q3AOv7A0Q3ABlXA0Q3ABlXA0Q3AOv7A0Q3AOv463bfd28e"
const hall_code = "g2wt_j5oTkRIYWxsidENIRLlPa1BDWLYaXGncfn6-oKLrfiyAABgga-ZYUUBAQEBAYKLrfiyAAChA_kaUDvwpgDAdISCi634sgQAAmBggtENrUEAAKQCewAHGMDRDcAGVcDRDcAGVcCtQcAGVcCtQcAGVQ99f4141f"
const passage_code = "g2wt_j5oTkdQYXNzYWdlidENIRLlPa1BDWLYaXGncfn6-oKLrfiyAABgga-ZYUUBAQEBAYKLrfiyAAChA_kaUDvwpgDAdISCi634sgQABGBggtENrUEAAKYCewAHGMDRDcAGVcDRDcAGVcDRDcAGVcDRDcA6_sDRDcA6_sDRDcA6_gc3f6829f"

// What Corridor's score and attempt are saved under.
const corridor_key = "#idENIRLlPa1BDWLYaXGncfn6-oKLrfiyAABgga-ZYUUBAQEBAYKLrfiyAAChA_kaUDvwpgDAdISCi634sgQAAWBggtENrUEAAA"

fn open_browser(saves: List<(Text, Text)>) -> BrowserTab {
  tab = open_blank_tab()
  for (key, text) in saves { tab.store(:local, key, text) }
  tab.visit("/")
  tab
}

test "saved links keep their order and their scores, and one that's removed comes back last" {
  tab = open_browser([
    ("twins-out-of-step-made/{passage_code}", "3"),
    ("twins-out-of-step-made/{corridor_code}", "1"),
    ("twins-out-of-step-made/{hall_code}", "2"),
    ("twins-out-of-step", "\{\"fewest_moves\":\{\"{corridor_key}\":4},\"last_opened\":\"\"}"),
    ("twins-out-of-step-attempts", "\{\"{corridor_key}\":[]}"),
    ("twins-out-of-step-opened", "\"{corridor_key}\""),
    ("twins-out-of-step-sound", "false"),
  ])

  expect text_of(tab, "main h2, .tally") == "Corridor | Move 0 · par 4 · best 4"
  expect tab.attribute("Sound", "aria-pressed") == "false"
  expect titles_in(tab) == ["Corridor", "Hall", "Passage"]
  remove_puzzle(tab, "Corridor")
  tab.visit("/#{corridor_code}")
  tab.reload()
  tab.click("My puzzles")
  expect listing(tab) == "Hall | par 4 | Passage | par 6 | Corridor | par 4"
}

test "a puzzle of an old list keeps its place at a lower par, and is removed from both saves" {
  tab = open_browser([
    ("twins-out-of-step-made", "\{\"codes\":[\"{corridor_at_par_6_code}\",\"{hall_code}\"]}"),
  ])

  tab.visit("/#{corridor_code}")
  tab.click("My puzzles")
  expect listing(tab) == "Corridor | par 4 | Hall | par 4"
  tab.click("Close")
  remove_puzzle(tab, "Corridor")
  tab.reload()
  expect text_of(tab, "main h2") == "The Twin Paradox" and titles_in(tab) == ["Hall"]
}

test "a link that was refused a key of its own is listed by its place among the others" {
  tab = open_browser([
    ("twins-out-of-step-made/{passage_code}", "2"),
    (
      "twins-out-of-step-made",
      "\{\"codes\":[\"{hall_code}\"],\"overflow\":\{\"{corridor_code}\":1}}",
    ),
  ])

  expect titles_in(tab) == ["Hall", "Corridor", "Passage"]
}

test "a saved draft comes back with its solution, in a tab that was in the workshop" {
  draft = `{"title":"Corridor","design":{"decks":{"rows":[[true,true,true,true,true]]},"gap":1,"ages":{"castor":0,"pollux":0},"castor":{"x":0,"y":0},"pollux":{"x":0,"y":0},"stars":[{"kind":"dwarf","square":{"x":4,"y":0},"clock":0}],"gates":[],"shuttles":[],"trees":[]},"solution":[{"who":"pollux","direction":"right"},{"who":"pollux","direction":"right"},{"who":"pollux","direction":"left"},{"who":"pollux","direction":"left"}]}`
  tab = open_browser([("twins-out-of-step-draft", draft)])
  tab.store(:session, "twins-out-of-step-workshop", "true")
  tab.reload()
  expect text_of(tab, ".tally") == "Workshop" and shared(tab) == corridor("rrll")
}

test "the puzzle that an old save had open stays open once it has been solved" {
  tab = open_browser([("twins-out-of-step", `{"fewest_moves":{},"last_opened":"Heavy Lifting"}`)])
  tab.click("Sound")
  play(tab, "RRRRRD")
  tab.reload()
  expect text_of(tab, "main h2, .tally") == "Heavy Lifting | Move 0 · par 6 · best 6"
}

test "scores and attempts from before the workshop stay" {
  tab = open_browser([
    ("twins-out-of-step", `{"fewest_moves":{"Heavy Lifting":8},"last_opened":"Heavy Lifting"}`),
    ("twins-out-of-step-attempts", `{"Heavy Lifting":[{"who":"castor","direction":"right"}]}`),
  ])

  tab.click("Sound")
  expect text_of(tab, ".tally") == "Move 1 · par 6 · best 8"
  tab.visit(address_of(corridor(title: "Heavy Lifting")))
  play(tab, "rrll")
  tab.click("Puzzle 2")
  expect text_of(tab, ".tally") == "Move 1 · par 6 · best 8"
}

// An old list, for the tests of several tabs. It has Hall with a best of 4, and then Corridor,
// which is open at move 2.
pub fn saves_with_an_old_list() -> Map<Text, Text> {
  hall_key = puzzle_key.of_made(corridor(gap: 2).design)
  right = `{"who":"pollux","direction":"right"}`
  var saves = Map<Text, Text>()
  saves["twins-out-of-step-made"] = "\{\"codes\":[\"{hall_code}\",\"{corridor_code}\"]}"
  saves["twins-out-of-step"] =
    "\{\"fewest_moves\":\{\"{hall_key}\":4},\"last_opened\":\"{corridor_key}\"}"
  saves["twins-out-of-step-attempts"] = "\{\"{corridor_key}\":[{right},{right}]}"
  saves
}
