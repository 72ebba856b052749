import test_tabs { BrowserTab, becomes_true, css }
import ./helpers { after_presses, figures, hole, news, open_game, store, text_of }

with test_tabs

fn fish_and_sleep(tab: BrowserTab, name: Str) {
  tab.click(hole(name))
  tab.click(css("#fish"))
  tab.click(css("#bedtime"))
}

test "a day's round changes the figures as the page said that it would" {
  tab = open_game()
  expect figures(tab) == "Day 1 of 16 | 30 | 9 | 4"
  tab.hover(hole("Kettle"))
  expect tab.count(css(".spending")) == 7
  tab.click(hole("Kettle"))
  tab.click(css("#fish"))
  expect figures(tab) == "Day 1 of 16 | 20 | 12 | 4" and text_of(tab, "#bedtime small") == "5"
  expect tab.count(css(".strength .full")) == 20 and tab.count(css(".pup .full")) == 4
  expect text_of(tab, "#tonight section:first-child li") == "Her fat will be 7, and the pup's 6."
  tab.click(css("#bedtime"))
  expect figures(tab) == "Day 2 of 16 | 30 | 7 | 6"
}

test "sleeping away from the den leaves the pup unfed" {
  tab = open_game()
  tab.click(hole("Anvil"))
  tab.click("Sleep here")
  expect figures(tab) == "Day 2 of 16 | 30 | 7 | 3"
}

test "the pup joins her and leaves her at the den, for no strength" {
  tab = after_presses(["S", "P"])
  expect news(tab) == "The pup slipped into the water after her."
  tab.press("p")
  expect news(tab) == "The pup hauled out into the den." and text_of(tab, "#strength b") == "30"
}

test "the pup's map grows only with the swims that it finishes" {
  tab = open_game()
  tab.click("Take pup")
  expect news(tab) == "The pup is too young to swim until day 2."
  fish_and_sleep(tab, "Kettle")
  tab.click("Take pup")
  tab.hover(hole("Anvil"))
  expect news(tab)
    == "Anvil: 1 step of ice. It's 138 m, and the pup's breath lasts 103 m. Trying and turning back takes 3 strength."
  for _ in 0..2 { tab.click(hole("Anvil")) }
  expect news(tab) == "They turned back after 51 m, while there was breath to spare."
  expect text_of(tab, "#pups-map") == "Pup's map: 1 hole, 0 routes, 0 of 4 grounds"
  tab.click(hole("Cradle"))
  expect news(tab) == "They came up at Cradle. It's new to the map!"
  expect text_of(tab, "#pups-map") == "Pup's map: 2 holes, 1 route, 0 of 4 grounds"
  expect text_of(tab, ".gauge small") == "breath 240 m | breath 111 m"
  tab.click("Leave pup")
  expect news(tab) == "She has to be at the den for that."
}

test "the holes that the forecast names are the ones that shut" {
  tab = open_game()
  for name in ["Kettle", "Old Claw", "Kettle"] { fish_and_sleep(tab, name) }
  expect text_of(tab, ".closing .name") == "Lantern | Moonwell | Sigh"
  expect text_of(tab, "#tonight .loss") == "Lantern, Moonwell and Sigh will freeze shut."
  tab.click(hole("Moonwell"))
  expect text_of(tab, "#tonight .loss") == "Lantern and Sigh will freeze shut."
  expect tab.is_visible("A gale will widen the gaps, and open a crack.")
  tab.click(css("#bedtime"))
  expect news(tab)
    == "A gale drove the floes apart, and opened a crack called Groan. Lantern and Sigh froze shut."
  expect text_of(tab, ".shut .name") == "Lantern | Sigh"
  tab.click(hole("Sigh"))
  expect news(tab) == "That hole has frozen shut."
}

test "a course that she can't finish isn't begun" {
  tab = open_game()
  for name in ["Kettle", "Whisker"] { tab.click(hole(name)) }
  before = figures(tab)
  tab.click(hole("Raven"))
  expect news(tab) == "She hasn't the strength for that today." and figures(tab) == before
}

test "the keys work, a reload keeps the game, and Undo goes back over a night" {
  tab = open_game()
  tab.click(hole("Kettle"))
  tab.press("f")
  tab.press("s")
  tab.reload()
  expect figures(tab) == "Day 2 of 16 | 30 | 7 | 6"
  tab.press("u")
  expect figures(tab) == "Day 1 of 16 | 20 | 12 | 4"
  for _ in 0..3 { tab.click("Undo") }
  expect figures(tab) == "Day 1 of 16 | 30 | 9 | 4" and news(tab) == "There's nothing to take back."
}

test "a double click or a held key only ends one day" {
  tab = open_game()
  tab.double_click(css("#bedtime"))
  expect text_of(tab, "#day") == "Day 2 of 16"
  tab.key_down("s")
  tab.key_repeat("s")
  tab.key_up("s")
  expect text_of(tab, "#day") == "Day 3 of 16"
}

test "two tabs play the same game" {
  first = open_game()
  second = open_game()
  first.click(hole("Kettle"))
  second.press("f")
  expect becomes_true(1s, () => figures(first) == "Day 1 of 16 | 20 | 12 | 4")
}

test "a save that can't be read gives a new game, and a full disk doesn't stop play" {
  tab = open_game()
  store(tab, "\{ nonsense")
  tab.reload()
  tab.click("Begin")
  tab.set_storage_full(true)
  tab.click(hole("Kettle"))
  tab.press("f")
  expect figures(tab) == "Day 1 of 16 | 20 | 12 | 4"
}

test "the page fits a phone, and can be played by touch" {
  tab = open_game()
  tab.resize(390, 800)
  tab.tap(hole("Kettle"))
  expect figures(tab) == "Day 1 of 16 | 23 | 9 | 4" and not tab.overflows_horizontally(css("html"))
}

test "nothing that's pressed at random breaks the page" {
  set_time_limit(2m)
  open_game(is_animated: true).run_random_steps(80)
}
