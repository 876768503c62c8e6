import test_tabs { role }
import ./helpers { open_puzzle, text_of }

with test_tabs

test "keys don't move a twin behind the help, and work again once it's closed" {
  tab = open_puzzle(1)
  tab.click("How to play")
  expect tab.has_text(role(:dialog), "It takes 2 off the squares beside it")
  tab.press("right")
  tab.click("Close")
  expect text_of(tab, ".age") == "0 | 0"
  tab.press("right")
  expect text_of(tab, ".age") == "4 | 3"
}

test "the help explains the workshop" {
  tab = helpers.open_workshop()
  tab.click("How to play")
  expect text_of(tab, ".making strong")
    == "Build it | By keyboard | Try it | Use this gap | Share it"
}
