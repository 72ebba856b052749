// No press spoils or erases a saved game without the player's knowing.
import json
import test_tabs { BrowserTab }
import ./helpers { after_presses, news, text_of }
import ./rules/game { Move }
import ./rules/journal { Journal, Turn }

with test_tabs

// Another tab saves a game, and this one doesn't hear of it, as happens while it's frozen.
fn save_unheard(tab: BrowserTab, moves: [Move]) -> Text {
  saved = json.encode(Journal { seed: 1, turns: moves.map(move => Turn { moves: [move] }) })
  tab.store(:local, "winter", saved, is_heard: false)
  saved
}

test "a tab that has fallen behind doesn't sleep through a night that it never forecast" {
  tab = after_presses(["Kettle"])
  saved = save_unheard(tab, [:sleep, :sleep])
  tab.click("Sleep here")
  expect tab.stored(:local, "winter") == saved
  expect text_of(tab, "#day") == "Day 3 of 16"
  expect news(tab) == "The game has moved on in another tab, so that wasn't done."
}
