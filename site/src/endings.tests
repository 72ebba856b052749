// What's said before an ending, at it, and on going back from it.
import test_tabs { css }
import ./helpers { accept, after_presses, load, news, open_game, press_each, text_of }
import ./rules/helpers as rules { to_first_winter, to_spring, won }

with test_tabs

test "a den that will shut on the pup is warned of, and then told of" {
  tab = after_presses(["F", "S", "S", "F", "Sleep here", "Sleep here", "Sleep here"])
  press_each(tab, ["F", "Sleep here", "Sleep here", "F"])
  expect text_of(tab, "#day, .bed button") == "Day 8 of 16 | Sleep here"
  expect text_of(tab, "#advice.urgent") == "The den's hole will shut tonight, with the pup inside."

  tab.press("s")
  expect text_of(tab, "#outcome") == "The den has frozen shut"
  expect text_of(tab, "#story")
    == "Nobody came to scrape its hole, and on day 8 the pup was shut in."

  tab.click("Go back three days")
  accept(tab)
  expect text_of(tab, "#day") == "Day 6 of 16" and news(tab) == "It's an earlier morning."
}

test "a pup that will starve is warned of, and then told of" {
  tab = after_presses([
    "Old Claw", "Sleep here", "Sleep here", "Sleep here", "F", "Thimble", "Thimble",
  ])
  expect text_of(tab, "#advice.urgent")
    == "The pup will starve tonight. It needs its mother beside it, with fat to spare."

  tab.press("s")
  expect text_of(tab, "#story")
    == "It lasted until day 4. She only has milk on nights when they're together and she has fat to spare."
}

test "the caption tells of the spring, and then of the next freeze" {
  spring = to_spring(won(1))
  tab = open_game()
  load(tab, 1, spring[..spring.size - 1])
  expect text_of(tab, "#day") == "Day 16 of 16"
  tab.click(css(".bed button:last-child"))
  expect news(tab) == "The sun is back, and the long winter is over."
  tab.click("Begin its first winter")
  expect news(tab) == "The sea has frozen again, and the young seal is back where it was born."
}

test "a young seal that will starve is warned of and told of, and can go back to its mother" {
  tab = open_game()
  load(tab, 1, to_first_winter(won(1)))
  expect text_of(tab, ".pup b") == "12"
  press_each(tab, ["S", "S"])
  expect text_of(tab, "#advice.urgent") == "It will starve tonight unless it eats."

  tab.press("s")
  expect text_of(tab, "#story")
    == "It lasted until day 3. It burns 4 fat a night, so it has to go from one ground to another."

  tab.click("Go back to its mother")
  accept(tab)
  expect text_of(tab, "#day") == "Day 12 of 16"
  expect news(tab) == "There are five days left to show the pup the way."
}
