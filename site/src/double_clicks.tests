// The second half of a double click is never a press that the player meant.
import test_tabs { BrowserTab }
import ./helpers { hole, news, open_game, text_of }

with test_tabs

test "a double click on a hole swims there, and doesn't fish as well" {
  tab = open_game()
  tab.double_click(hole("Kettle"))
  expect text_of(tab, ".gauge b") == "23 | 9 | 4"
  expect news(tab).starts_with("She came up at Kettle")
}
