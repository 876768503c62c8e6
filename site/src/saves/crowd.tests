// A browser tells a tab of another's saves a moment late, but a test's tabs hear at once. So each
// tab of a Crowd has a browser to itself, and hears of the others' saves only at `catch_up`.
import test_tabs { BrowserTab, open_blank_tab }
import ../helpers { everything_saved }

pub data Crowd { tabs: List<BrowserTab> = [], tabs_opened: Int = 0, saves: Map<Text, Text> = Map() }

pub fn Crowd.new_tab(edit self, address: Str) -> BrowserTab {
  @tabs_opened += 1
  tab = open_blank_tab(browser: "tab {@tabs_opened}")
  for key, text in @saves { tab.store(:local, key, text) }
  tab.visit(address)
  @tabs.push(tab)
  tab
}

fn changed_keys(before: Map<Text, Text>, after: Map<Text, Text>) -> Set<Text> {
  Set.of((before.keys() + after.keys()).filter(key => before.get(key) != after.get(key)))
}

// If two tabs have saved under one key, the later tab wins. What a tab hears may make it save
// again.
pub fn Crowd.catch_up(edit self) {
  while @tabs.any(tab => everything_saved(tab) != @saves) {
    before = copy @saves
    for own in @tabs.map(everything_saved) {
      for key in changed_keys(before, own) {
        if own.get(key) is some(text) { @saves[key] = text } else { _ = @saves.swap_remove(key) }
      }
    }

    for tab in @tabs {
      for key in changed_keys(everything_saved(tab), @saves) {
        tab.store(:local, key, @saves.get(key))
      }
    }
  }
}
