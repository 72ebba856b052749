// The advice asks for a dive only if the day can still end safely after it.
import test_tabs { BrowserTab, css }
import ./helpers { after_presses, load, open_game, press_each, text_of }

with test_tabs

const asks_for_dive = "There are fish below. Press this hole again to dive."

fn figures(tab: BrowserTab) -> Text { text_of(tab, ".gauge b") }

test "the advice warns of a dive that would leave her too tired to get home to the pup" {
  tab = after_presses(["Old Claw", "Sleep here", "Sleep here", "Sleep here", "Fish", "Thimble"])
  expect figures(tab) == "8 | 11 | 1"
  expect text_of(tab, "#advice.urgent")
    == "After a dive the pup would starve. Ending the day then would lose the game."

  press_each(tab, ["Home to sleep"])
  expect figures(tab) == "30 | 6 | 3"
  press_each(tab, ["Undo", "Thimble"])
  expect figures(tab) == "5 | 12 | 1"
}

test "the advice warns of a dive that would bring the bear" {
  tab = open_game()
  load(tab, 1, [], has_bear: true)
  press_each(tab, ["Sleep in the den", "Raven", "Kettle"])
  expect figures(tab) == "6 | 4 | 6" and text_of(tab, ".bed button:not(.fatal)") == "Sleep here"
  expect text_of(tab, "#advice.urgent")
    == "After a dive the bear would catch her if she slept here. Ending the day then would lose the game."
}

test "the advice still asks for a dive that's safe" {
  tab = after_presses(["Kettle"])
  expect text_of(tab, "#advice") == asks_for_dive and tab.count(css(".urgent")) == 0
}
