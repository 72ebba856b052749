// The examples in README.md go just as it shows them.
import test_tabs { css }
import ./helpers { after_presses, figures, news, open_game, press_each, text_of }

with test_tabs

test "the first day goes as the README shows it" {
  tab = open_game()
  expect figures(tab) == "Day 1 of 16 | 30 | 9 | 4"
  expect text_of(tab, "[aria-label='Kettle'] .cost") == "7"

  press_each(tab, ["Kettle"])
  expect news(tab) == "She came up at Kettle and scraped away 1 step of ice."
  expect figures(tab) == "Day 1 of 16 | 23 | 9 | 4"

  press_each(tab, ["Fish"])
  expect news(tab) == "She caught 3 fish." and figures(tab) == "Day 1 of 16 | 20 | 12 | 4"
  expect tab.texts(css("#tonight section"))[0]
    == "Home to sleep Her fat will be 7, and the pup's 6."

  press_each(tab, ["Home to sleep"])
  expect news(tab) == "The night passed, and the ice crept in."
  expect figures(tab) == "Day 2 of 16 | 30 | 7 | 6" and tab.count(css("#call_pup.unavailable")) == 0
}

test "one press can cost more than the same trip made hole by hole" {
  tab = after_presses(["S", "P"])
  for _ in 0..4 { press_each(tab, ["Cradle", "Den"]) }
  press_each(tab, ["Cradle", "S", "F", "S", "P"])
  expect text_of(tab, "#strength b") == "30"

  press_each(tab, ["Fox Step"])
  expect news(tab).starts_with("They came up at Fox Step") and text_of(tab, "#strength b") == "0"

  press_each(tab, ["Undo", "Cradle", "Moonwell", "Blue Eye", "Fox Step"])
  expect news(tab).starts_with("They came up at Fox Step") and text_of(tab, "#strength b") == "5"
}
