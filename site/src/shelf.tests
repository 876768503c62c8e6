import json
import test_tabs { BrowserTab, css, in_row, open_blank_tab }
import ./helpers {
  address_of, everything_saved, key_of_link, listing, new_draft, open_muted, play, remove_puzzle,
  store, text_of, titles_in,
}
import ./rules/draft { Draft }
import ./rules/examples { corridor }
import ./rules/puzzles

with test_tabs

// All three have one title, and the first two have one start too.
table Namesake | letters: Str {
  original     | "rrll"
  exact_copy   | "rrll"
  other        | "rrRR"
}

fn Namesake.draft(self) -> Draft {
  first = puzzles.all[0]
  if self == :other { return corridor(@letters, title: first.title, gap: 2) }
  Draft { title: first.title, design: Design.copy_of(first.start), solution: first.solution }
}

type Action = begin(Namesake) | solve(Namesake) | remove(Namesake) | solve_in_trial
type Actions = List<Action> where it.size <= 5

data Standing { is_begun: Bool = false, is_solved: Bool = false }

fn visit(tab: BrowserTab, puzzle: Namesake) {
  if puzzle == :original { tab.click("Puzzle 1") } else { tab.visit(address_of(puzzle.draft())) }
}

fn take_action(tab: BrowserTab, edit model: Map<Namesake, Standing>, action: Action) {
  match action {
    :begin(puzzle) | :solve(puzzle) => {
      is_begun = action is :begin(_)
      visit(tab, puzzle)
      tab.press("r")
      play(tab, if is_begun { "r" } else { puzzle.letters })
      edit standing = model.get_or_insert(puzzle, Standing {})
      standing = Standing { is_begun, is_solved: standing.is_solved or not is_begun }
    }
    :remove(:original) => {}
    :remove(puzzle) => {
      visit(tab, puzzle)
      about = if puzzle == :other { "5 × 1 · Castor 2" } else { "7 × 5 · Castor 4" }
      remove_puzzle(tab, "{about} ticks older")
      model[puzzle] = Standing {}
    }
    :solve_in_trial => {
      tab.click("Workshop")
      tab.click("Try it")
      play(tab, "rrll")
    }
  }
}

test "nothing done to one puzzle or the draft changes another's score or attempt" (
  actions: Actions,
) {
  set_time_limit(10m)
  tab = open_muted(1)
  tab.click("Workshop")
  new_draft(tab, "Copy of The Twin Paradox")
  var model = Map<Namesake, Standing>()
  for action in actions { take_action(tab, edit model, action) }
  tab.reload()
  for puzzle in Namesake.all {
    standing = model.get(puzzle) else Standing {}
    best = if standing.is_solved { " · best 4" } else { "" }
    visit(tab, puzzle)
    expect text_of(tab, ".tally") == "Move {Int(standing.is_begun)} · par 4{best}"
  }
}

test "a saved puzzle that's damaged or unsolved costs no other" {
  tab = open_muted(1)
  codes: List<Text> = ["nonsense", link.encode(corridor(gap: 2)), link.encode(corridor())]
  store(tab, :other_links, json.fill(`{"codes":?,"overflow":{}}`, codes))
  for code in codes[..2] { tab.store(:local, key_of_link(code), "1") }
  tab.click("My puzzles")
  expect text_of(tab, ".mine small") == "5 × 1 · Castor 1 tick older | par 6"
}

test "a puzzle whose place is damaged is still listed, and others can follow it" {
  tab = open_muted(1)
  tab.store(:local, key_of_link(link.encode(corridor())), each("", "-1", "{Int.max_value()}"))
  tab.visit(Sent.hall.address())
  expect titles_in(tab) == ["Corridor", "Hall"]
}

test "a link that can't be saved is listed and played all the same, and the page says so" {
  tab = open_muted(1)
  tab.visit(Sent.passage.address())
  tab.set_storage_full(true)
  tab.visit(Sent.hall.address())
  play(tab, "r")
  expect text_of(tab, "main h2, .tally") == "Hall | Move 1 · par 4"
  expect tab.has_text(css("body"), "couldn't be saved") and titles_in(tab) == ["Passage", "Hall"]
  remove_puzzle(tab, "Hall")
  expect titles_in(tab) == ["Passage"]
}

test "scores and attempts from before the workshop stay" {
  tab = open_muted(1)
  scores = `{"fewest_moves":{"Heavy Lifting":8},"last_opened":"Heavy Lifting"}`
  attempts = `{"Heavy Lifting":[{"who":"castor","direction":"right"}]}`
  tab.store(:local, "twins-out-of-step", scores)
  tab.store(:local, "twins-out-of-step-attempts", attempts)
  tab.reload()
  expect text_of(tab, ".tally") == "Move 1 · par 6 · best 8"
  tab.visit(address_of(corridor(title: "Heavy Lifting")))
  play(tab, "rrll")
  tab.click("Puzzle 2")
  expect text_of(tab, ".tally") == "Move 1 · par 6 · best 8"
}

// A browser tells a tab of another's saves a moment late, but a test's tabs hear at once. So each
// of these has a browser to itself, and hears of the others' saves only at `catch_up`.
data Crowd { tabs: List<BrowserTab> = [], tabs_opened: Int = 0, saves: Map<Text, Text> = Map() }

fn Crowd.new_tab(edit self, address: Str) -> BrowserTab {
  @tabs_opened += 1
  tab = open_blank_tab(browser: "tab {@tabs_opened}")
  for key, text in @saves { tab.store(:local, key, text) }
  tab.visit(address)
  @tabs.push(tab)
  tab
}

fn changed_keys(before: Map<Text, Text>, after: Map<Text, Text>) -> Set<Text> {
  Set.of((before.keys() + after.keys()).filter(key => before.get(key) != after.get(key)))
}

// If two tabs have saved under one key, the later tab wins. What a tab hears may make it save
// again.
fn Crowd.catch_up(edit self) {
  while @tabs.any(tab => everything_saved(tab) != @saves) {
    before = copy @saves
    for own in @tabs.map(everything_saved) {
      for key in changed_keys(before, own) {
        if own.get(key) is some(text) { @saves[key] = text } else { _ = @saves.swap_remove(key) }
      }
    }

    for tab in @tabs {
      for key in changed_keys(everything_saved(tab), @saves) {
        tab.store(:local, key, @saves.get(key))
      }
    }
  }
}

// `corridor_at_length` is the same puzzle as `corridor`.
table Sent           | title: Str | gap: Int | letters: Str {
  corridor           | "Corridor" | 1        | "rrll"
  corridor_at_length | "Corridor" | 1        | "rlrrll"
  hall               | "Hall"     | 2        | "rrRR"
  passage            | "Passage"  | 4        | "rrrlll"
}

fn Sent.address(self) -> Text { address_of(corridor(@letters, title: @title, gap: @gap)) }

test "links that are opened at the same moment are all shown and all kept" {
  var crowd = Crowd {}
  for sent in [Sent.corridor, :hall, :passage] { _ = crowd.new_tab(sent.address()) }
  crowd.catch_up()
  expect crowd.tabs.map(tab => text_of(tab, "main h2, .tally"))
    == ["Corridor | Move 0 · par 4", "Hall | Move 0 · par 4", "Passage | Move 0 · par 6"]

  newest = crowd.new_tab("/")
  for tab in crowd.tabs {
    expect titles_in(tab).sorted() == ["Corridor", "Hall", "Passage"]
  }

  remove_puzzle(newest, "Hall")
  crowd.catch_up()
  for tab in crowd.tabs {
    expect titles_in(tab).sorted() == ["Corridor", "Passage"]
    tab.reload()
    expect titles_in(tab).sorted() == ["Corridor", "Passage"]
  }
}

// The page used to save the whole list under one key. It has Hall with a best of 4, and then
// Corridor at move 2.
fn crowd_with_an_old_list() -> Crowd {
  (hall, second) = (corridor("rrRR", title: "Hall", gap: 2), corridor("rrll"))
  (hall_key, second_key) = (collection.key(hall.design), collection.key(second.design))
  var saves = Map<Text, Text>()
  saves["twins-out-of-step-made"] =
    json.fill(`{"codes":[?,?]}`, link.encode(hall), link.encode(second))
  saves["twins-out-of-step"] =
    "\{\"fewest_moves\":\{\"{hall_key}\":4},\"last_opened\":\"{second_key}\"}"
  saves["twins-out-of-step-attempts"] = "\{\"{second_key}\":{json.encode(second.solution[..2])}}"
  Crowd { saves }
}

test "an old list keeps its order, scores and attempts as one link is opened twice at once" {
  var crowd = crowd_with_an_old_list()
  for _ in 0..2 { _ = crowd.new_tab(Sent.passage.address()) }
  crowd.catch_up()
  for tab in crowd.tabs {
    expect text_of(tab, "main h2") == "Passage"
    tab.click("My puzzles")
    expect listing(tab) == "Hall | par 4 · best 4 | Corridor | par 4 | Passage | par 6"

    tab.click(in_row("Corridor", "Open"))
    expect text_of(tab, "main h2, .tally") == "Corridor | Move 2 · par 4"
  }
}

// Links may load at any time, but the player only does one thing at a time.
type Deed = nothing | remove(Sent) | solve_the_first
type Links = List<Sent> where it.size <= 3
data Instant { deed: Deed, links: Links }
type Instants = List<Instant> where it.size <= 3

// `since` is the instant at which a puzzle joined the list.
data Listing { par: Int, since: Int }

test "whatever tabs do at the same moment, no puzzle or score is lost or listed twice" (
  instants: Instants,
) {
  set_time_limit(20m)
  var crowd = crowd_with_an_old_list(), model = Map<Text, Listing>(), is_solved = false
  model["Hall"] = Listing { par: 4, since: -2 }
  model["Corridor"] = Listing { par: 4, since: -1 }
  player = crowd.new_tab("/")
  player.click("Sound")
  for now, instant in instants {
    match instant.deed {
      :remove(sent)
          if model.has(sent.title) and instant.links.all(it => it.title != sent.title) => {
        remove_puzzle(player, sent.title)
        _ = model.swap_remove(sent.title)
      }
      :solve_the_first => {
        player.click("Puzzle 1")
        player.press("r")
        play(player, "rrll")
        is_solved = true
      }
      else => {}
    }

    opened = instant.links.map(sent => crowd.new_tab(sent.address()))
    crowd.catch_up()
    for i, sent in instant.links {
      expect text_of(opened[i], "main h2") == sent.title
      edit listing = model.get_or_insert(sent.title, Listing { par: sent.letters.size, since: now })
      listing.par = min(listing.par, sent.letters.size)
    }

    titles = titles_in(player)
    expect titles.sorted() == model.keys().sorted()
    expect titles == titles.sorted_by(title => model[title].since)
    for tab in opened {
      expect titles_in(tab) == titles
      tab.close()
    }

    crowd.tabs = [player]
  }

  player.reload()
  expect player.count(css("nav .at_par")) == Int(is_solved)
  player.click("My puzzles")
  expect player.texts(css(".mine .standing")).map(it => "{it.first_bytes(5)}")
    == player.texts(css(".mine strong")).map(title => "par {model[title].par}")
}

test "a link that loads as another tab reaches a reunion doesn't cost that its score" {
  var crowd = Crowd {}
  player = crowd.new_tab("/")
  player.click("Sound")
  play(player, "rrll")
  _ = crowd.new_tab(Sent.hall.address())
  crowd.catch_up()
  expect text_of(player, ".tally") == "Move 4 · par 4 · best 4"
}
