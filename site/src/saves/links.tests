import json
import test_tabs { css, in_row }
import ../helpers {
  address_of, key_of_link, listing, open_muted, play, remove_puzzle, store, text_of, titles_in,
}
import ../rules/examples { corridor }
import ../rules/link
import ./crowd { Crowd }
import ./formats { saves_with_an_old_list }

with test_tabs

// `corridor_at_length` is the same puzzle as `corridor`.
table Sent           | title: Str | gap: Int | letters: Str {
  corridor           | "Corridor" | 1        | "rrll"
  corridor_at_length | "Corridor" | 1        | "rlrrll"
  hall               | "Hall"     | 2        | "rrRR"
  passage            | "Passage"  | 4        | "rrrlll"
}

fn Sent.address(self) -> Text { address_of(corridor(@letters, title: @title, gap: @gap)) }

test "a saved puzzle that's damaged or unsolved costs no other" {
  tab = open_muted(1)
  saved: List<Text> = ["nonsense", link.encode(corridor(gap: 2)), link.encode(corridor())]
  store(tab, :other_links, json.fill(`{"codes":?,"overflow":{}}`, saved))
  for code in saved[..2] { tab.store(:local, key_of_link(code), "1") }
  tab.click("My puzzles")
  expect text_of(tab, ".my-puzzles small") == "5 × 1 · Castor 1 tick older | par 6"
}

test "a puzzle whose place is damaged is still listed, and others can follow it" {
  tab = open_muted(1)
  tab.store(:local, key_of_link(link.encode(corridor())), each("", "-1", "{Int.max_value()}"))
  tab.visit(Sent.hall.address())
  expect titles_in(tab) == ["Corridor", "Hall"]
}

test "a link that can't be saved is listed and played all the same, and the page says so" {
  tab = open_muted(1)
  tab.visit(Sent.passage.address())
  tab.set_storage_full(true)
  tab.visit(Sent.hall.address())
  play(tab, "r")
  expect text_of(tab, "main h2, .tally") == "Hall | Move 1 · par 4"
  expect tab.has_text(css("body"), "couldn't be saved") and titles_in(tab) == ["Passage", "Hall"]
  remove_puzzle(tab, "Hall")
  expect titles_in(tab) == ["Passage"]
}

test "links that are opened at the same moment are all shown and all kept" {
  var crowd = Crowd {}
  for sent in [Sent.corridor, :hall, :passage] { _ = crowd.new_tab(sent.address()) }
  crowd.catch_up()
  expect crowd.tabs.map(tab => text_of(tab, "main h2, .tally"))
    == ["Corridor | Move 0 · par 4", "Hall | Move 0 · par 4", "Passage | Move 0 · par 6"]

  newest = crowd.new_tab("/")
  for tab in crowd.tabs {
    expect titles_in(tab).sorted() == ["Corridor", "Hall", "Passage"]
  }

  remove_puzzle(newest, "Hall")
  crowd.catch_up()
  for tab in crowd.tabs {
    expect titles_in(tab).sorted() == ["Corridor", "Passage"]
    tab.reload()
    expect titles_in(tab).sorted() == ["Corridor", "Passage"]
  }
}

test "an old list keeps its order, scores and attempts as one link is opened twice at once" {
  var crowd = Crowd { saves: saves_with_an_old_list() }
  for _ in 0..2 { _ = crowd.new_tab(Sent.passage.address()) }
  crowd.catch_up()
  for tab in crowd.tabs {
    expect text_of(tab, "main h2") == "Passage"
    tab.click("My puzzles")
    expect listing(tab) == "Hall | par 4 · best 4 | Corridor | par 4 | Passage | par 6"

    tab.click(in_row("Corridor", "Open"))
    expect text_of(tab, "main h2, .tally") == "Corridor | Move 2 · par 4"
  }
}

// Links may load at any time, but the player only does one thing at a time.
type Deed = nothing | remove(Sent) | solve_the_first
type Links = List<Sent> where it.size <= 3
data Instant { deed: Deed, links: Links }
type Instants = List<Instant> where it.size <= 3

// `since` is the instant at which a puzzle joined the list.
data Listing { par: Int, since: Int }

test "whatever tabs do at the same moment, no puzzle or score is lost or listed twice" (
  instants: Instants,
) {
  set_time_limit(20m)
  var crowd = Crowd { saves: saves_with_an_old_list() }
  var model = Map<Text, Listing>()
  var is_solved = false
  model["Hall"] = Listing { par: 4, since: -2 }
  model["Corridor"] = Listing { par: 4, since: -1 }
  player = crowd.new_tab("/")
  player.click("Sound")
  for now, instant in instants {
    match instant.deed {
      :remove(sent)
          if model.has(sent.title) and instant.links.all(it => it.title != sent.title) => {
        remove_puzzle(player, sent.title)
        _ = model.swap_remove(sent.title)
      }
      :solve_the_first => {
        player.click("Puzzle 1")
        player.press("r")
        play(player, "rrll")
        is_solved = true
      }
      else => {}
    }

    opened = instant.links.map(sent => crowd.new_tab(sent.address()))
    crowd.catch_up()
    for i, sent in instant.links {
      expect text_of(opened[i], "main h2") == sent.title
      edit listing = model.get_or_insert(sent.title, Listing { par: sent.letters.size, since: now })
      listing.par = min(listing.par, sent.letters.size)
    }

    titles = titles_in(player)
    expect titles.sorted() == model.keys().sorted()
    expect titles == titles.sorted_by(title => model[title].since)
    for tab in opened {
      expect titles_in(tab) == titles
      tab.close()
    }

    crowd.tabs = [player]
  }

  player.reload()
  expect player.count(css("nav .at_par")) == Int(is_solved)
  player.click("My puzzles")
  expect player.texts(css(".my-puzzles .standing")).map(it => "{it.first_bytes(5)}")
    == player.texts(css(".my-puzzles strong")).map(title => "par {model[title].par}")
}

test "a link that loads as another tab reaches a reunion doesn't cost that its score" {
  var crowd = Crowd {}
  player = crowd.new_tab("/")
  player.click("Sound")
  play(player, "rrll")
  _ = crowd.new_tab(Sent.hall.address())
  crowd.catch_up()
  expect text_of(player, ".tally") == "Move 4 · par 4 · best 4"
}
