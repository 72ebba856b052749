import test_tabs { css, open_tab, role }
import ./helpers { hole, open_game, text_of }

with test_tabs

test "the guide greets a new player, but not one who's coming back to a game" {
  tab = open_tab("/")
  expect tab.is_visible(role(:dialog, "How to play"))
  tab.press("s")
  tab.click("Begin")
  expect text_of(tab, "#day") == "Day 1 of 16"
  tab.click(hole("Anvil"))
  tab.reload()
  expect not tab.is_visible(role(:dialog, "How to play"))
}

test "a game in progress is only given up after asking" {
  tab = open_game()
  tab.click(hole("Anvil"))
  tab.click(role(:button, "How to play"))
  tab.click("Start over")
  tab.click("Keep playing")
  expect text_of(tab, "#strength b") == "27"
  tab.click("Start over")
  tab.click("Give up")
  expect text_of(tab, "#strength b") == "30" and tab.count(css("dialog")) == 0
}
