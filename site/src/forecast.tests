// What the panel says of each way to end the day, and the mark on a way that would lose the game.
import test_tabs { BrowserTab, css }
import ./helpers { after_presses, marked, text_of, to_the_hungry_pup }

with test_tabs

fn forecasts(tab: BrowserTab) -> List<Text> { tab.texts(css("#tonight section")) }

test "a night away that would starve the pup is forecast and marked, and can still be chosen" {
  tab = after_presses(to_the_hungry_pup)
  expect forecasts(tab) == [
    "Home to sleep Her fat will be 7, and the pup's 3.",
    "Sleep here The pup will starve. Her fat will be 10, and the pup's 0. It will go unfed, alone in the den.",
    "Either way Lantern, Moonwell, Old Claw and Sigh will freeze shut. A gale will widen the gaps, and open a crack.",
  ]
  expect marked(tab) == "Sleep here"
  expect tab.attribute(css("#sleep_here"), "aria-description") == "The pup will starve."
  tab.click("Sleep here")
  expect text_of(tab, "#outcome") == "The pup has starved"
}

test "a night away that the pup would live through isn't marked" {
  tab = after_presses(["Kettle", "Fish"])
  expect forecasts(tab) == [
    "Home to sleep Her fat will be 7, and the pup's 6.",
    "Sleep here Her fat will be 10, and the pup's 3. It will go unfed, alone in the den.",
  ]
  expect marked(tab) == ""
}

test "a hole on the way home shuts only if she stays out" {
  tab = after_presses(["Sleep in the den", "Old Claw", "Fish", "Sleep here", "Raven", "Sleep here"])
  expect forecasts(tab) == [
    "Home to sleep Her fat will be 3, and the pup's 5.",
    "Sleep here Her fat will be 5, and the pup's 3. It will go unfed, alone in the den. Sigh will freeze shut.",
    "Either way Cradle, Kettle, Lantern and Moonwell will freeze shut. A gale will widen the gaps, and open a crack.",
  ]
}

test "a pup that stays out with her is colder" {
  tab = after_presses(["Kettle", "Fish", "Home to sleep", "Take pup", "Cradle"])
  expect forecasts(tab) == [
    "Home to sleep Her fat will be 3, and the pup's 6.",
    "Sleep here Her fat will be 3, and the pup's 5. It's colder out of the den.",
  ]
}

test "with too little strength to get home, there's one button and one forecast" {
  tab = after_presses(["Cradle", "Lantern", "Whisker"])
  expect text_of(tab, "#strength b") == "6" and text_of(tab, ".bed button") == "Sleep here"
  expect forecasts(tab)
    == ["Sleep here Her fat will be 7, and the pup's 3. It will go unfed, alone in the den."]
}

test "a thin mother has no milk, and the night that would starve her is marked" {
  tab = after_presses(["Sleep in the den"])
  expect forecasts(tab) == [
    "Sleep in the den Her fat will be 2, and the pup's 5. It will go unfed, since she has no fat to spare.",
  ]
  expect marked(tab) == ""
  tab.click("Sleep in the den")
  expect forecasts(tab) == [
    "Sleep in the den She will starve. Her fat will be 0, and the pup's 4. It will go unfed, since she has no fat to spare.",
  ]
  expect marked(tab) == "Sleep in the den"
}
