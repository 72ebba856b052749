// Days with the bear, in the first fjord.
import test_tabs { BrowserTab, TestColor, css }
import ./helpers {
  color_near, hole, load, marked, news, open_game, press_each, stored, text_of, words_of,
}
import ./rules/fjord { Fjord }
import ./rules/helpers as rules { to_spring, won }

with test_tabs

fn braved(names: [Text]) -> BrowserTab {
  tab = open_game()
  press_each(tab, ["How to play", "Brave the bear"] + names)
  tab
}

fn price_of(tab: BrowserTab, name: Str) -> Text {
  text_of(tab, "[aria-label='{name}'] :is(.cost, .try)")
}

// Each hole whose words have some text.
fn holes_saying(tab: BrowserTab, text: Str) -> List<Text> {
  Fjord.from_seed(1).next_ice().holes.map(state => state.name).filter(name => {
    tab.count(hole(name)) == 1 and words_of(tab, name).contains(text)
  })
}

fn bear(tab: BrowserTab) -> Text { holes_saying(tab, "The bear lies at this hole").join(", ") }

// Each hole with scent and how much it has. Its words and its tag on the map have to agree.
fn scents(tab: BrowserTab) -> Text {
  names = holes_saying(tab, " scent")
  expect tab.count(css(".scent")) == names.size
  names
    .map(name => {
      amount = words_of(tab, name).cut_text(" scent").0.cut_last(' ').1 else ""
      expect text_of(tab, "[aria-label='{name}'] .scent:has(svg)") == amount
      "{name} {amount}"
    })
    .join(", ")
}

fn forecasts(tab: BrowserTab) -> Text { text_of(tab, "#tonight .bear") }

const home_by_cradle: List<Text> = ["Kettle", "Fish", "Home to sleep"]

test "a night at the hole with the most scent is marked, and she's caught there" {
  tab = braved(["Kettle", "Fish"])
  expect text_of(tab, "#strength b") == "20" and scents(tab) == "Cradle 1, Kettle 2"
  expect marked(tab) == "Sleep here"
  expect text_of(tab, "#tonight section:last-child .fatal") == "The bear will catch her."
  tab.click("Sleep here")
  expect text_of(tab, "#outcome") == "The bear has caught the mother"
  expect text_of(tab, "#story").starts_with("She lasted until day 1. The bear goes to")
  tab.click("Undo")
  expect text_of(tab, "#strength b") == "20" and scents(tab) == "Cradle 1, Kettle 2"
}

test "the young seal starts with no scent, and is warned and caught at the first hole it sleeps in" {
  set_time_limit(2m)
  tab = open_game()
  load(tab, 1, to_spring(won(1, has_bear: true)), has_bear: true)
  expect text_of(tab, "#outcome") == "Spring" and scents(tab) == "" and bear(tab) == ""
  tab.click("Begin its first winter")
  expect scents(tab) == "" and bear(tab) == "" and tab.count(css(".urgent")) == 0

  tab.click(hole("Cradle"))
  expect marked(tab) == "Sleep here"
  expect text_of(tab, ".urgent") == "The bear will catch it tonight if it sleeps here."
  tab.click("Sleep here")
  expect text_of(tab, "#outcome") == "The bear has caught the young seal"
  tab.click("Try this winter again")
  tab.click("Go back")
  expect text_of(tab, "#day") == "Day 1 of 8" and scents(tab) == ""
  expect forecasts(tab) == "The bear will be away."
}

test "the advice warns of the bear when she's too tired to go home" {
  tab = braved(["Kettle", "Raven", "Thimble", "Fish"])
  expect text_of(tab, ".bed button") == "Sleep here" and marked(tab) == "Sleep here"
  expect text_of(tab, ".urgent") == "The bear will catch her tonight if she sleeps here."
}

test "if she would both starve and be caught, it's the starving that's forecast and told" {
  tab = braved(["S", "S", "Cradle"])
  said = tab.texts(css("#tonight section")).first_where(part => part.starts_with("Sleep here"))
    else panic("there's no forecast")
  expect said.contains("She will starve.") and said.contains("The bear will be at Cradle.")
  expect not said.contains("catch")
  tab.click("Sleep here")
  expect text_of(tab, "#outcome") == "The mother has starved"
  expect text_of(tab, "#story")
    == "She lasted until day 3. The fish come back only one a night, so she needs holes open at several grounds."
}

test "the bear takes the later of two equal scents, and a course goes around it" {
  set_time_limit(2m)
  tab = braved(["Kettle", "Fish"])
  expect forecasts(tab) == "The bear will be at Cradle. | The bear will be at Kettle."
  tab.click(css("#bedtime"))
  expect news(tab) == "The night passed, and the bear is at Cradle."

  for _ in 0..2 {
    expect text_of(tab, "#day") == "Day 2 of 16"
    expect bear(tab) == "Cradle" and scents(tab) == "Cradle 1, Kettle 1"
    saved = stored(tab)
    for _ in 0..2 { tab.click(hole("Cradle")) }
    expect news(tab)
      == "Cradle: 0 steps of ice, 1 scent. The bear lies at this hole, so no seal can use it today."
    expect price_of(tab, "Cradle") == "" and text_of(tab, "#strength b") == "30"
    expect stored(tab) == saved
    expect price_of(tab, "Kettle") == "9"
    expect words_of(tab, "Kettle")
      == "Kettle: 0 steps of ice, 4 fish, 1 scent. Going by Moonwell takes 9 strength."
    tab.reload()
  }
}

test "without the bear there's no word of it, and Kettle costs 5" {
  tab = open_game()
  press_each(tab, home_by_cradle)
  expect price_of(tab, "Kettle") == "5" and scents(tab) == "" and bear(tab) == ""
  expect not tab.screen().contains("bear")
}

test "the bear stays while the scent lasts, and its hole thickens" {
  tab = braved(home_by_cradle + ["Sleep in the den"])
  expect text_of(tab, "#day") == "Day 3 of 16" and bear(tab) == "Cradle" and scents(tab) == ""
  expect words_of(tab, "Cradle").starts_with("Cradle: 1 step of ice.")
  expect forecasts(tab) == "The bear will be away."
  tab.click("Sleep in the den")
  expect text_of(tab, "#day") == "Day 4 of 16" and bear(tab) == ""
}

test "the pup doubles the scent, turning back adds to it, and a gale blows it away" {
  set_time_limit(2m)
  tab = braved(["Kettle", "Fish", "Moonwell"])
  expect marked(tab) == ""
  expect forecasts(tab) == "The bear will be at Kettle. | The bear will be at Kettle."
  press_each(tab, ["Home to sleep"])
  expect bear(tab) == "Kettle" and scents(tab) == "Kettle 1"

  press_each(tab, ["Take pup", "Cradle", "Anvil", "Anvil"])
  expect words_of(tab, "Cradle").ends_with("She is here.") and text_of(tab, "#strength b") == "24"
  expect scents(tab) == "Cradle 4, Kettle 1"
  press_each(tab, ["Home to sleep"])
  expect text_of(tab, "#day") == "Day 3 of 16" and price_of(tab, "Kettle") == "9"
  expect bear(tab) == "Cradle" and scents(tab) == "Cradle 3"

  press_each(tab, ["Old Claw", "Fish", "Home to sleep"])
  expect bear(tab) == "Cradle" and scents(tab) == "Cradle 2, Old Claw 1"
  press_each(tab, ["Fox Step", "Fish"])
  expect scents(tab).contains("Fox Step 2") and marked(tab) == ""
  expect forecasts(tab) == "The bear will be away. | The bear will be away."
  tab.click("Sleep here")
  expect text_of(tab, "#day") == "Day 5 of 16" and bear(tab) == "" and scents(tab) == ""
  expect words_of(tab, "Cradle").starts_with("Cradle: 2 steps of ice.")
}

test "a hole's words blame the bear when only the way around it is beyond her strength" {
  tab = braved(home_by_cradle)
  expect holes_saying(tab, "in the way") == []
  press_each(tab, ["Anvil", "Den", "Anvil", "Den", "Anvil", "Den", "Anvil", "Den"])
  expect holes_saying(tab, "in the way") == ["Kettle"]
  expect words_of(tab, "Kettle")
    .ends_with("The bear is in the way. Going by Moonwell takes 9 strength, and only 5 is left.")
  tab.tap(hole("Kettle"))
  expect news(tab) == words_of(tab, "Kettle") and text_of(tab, "#strength b") == "5"
}

test "a hole that the bear cuts off says so, and can still be tried for" {
  tab = braved(["Old Claw", "Home to sleep"])
  expect bear(tab) == "Old Claw" and holes_saying(tab, "in the way") == ["Whisker"]
  tab.click(hole("Whisker"))
  expect news(tab)
    == "Whisker: 1 step of ice. It's 348 m, too far for one swim, and the bear is in the way. Trying and turning back takes 4 strength. Press it again to try."
  tab.click(hole("Whisker"))
  expect text_of(tab, "#strength b") == "26"
}

test "the bear is painted at its hole and at no other, until it goes away" {
  fur = TestColor { r: 255, g: 246, b: 220, a: 255 }
  tab = braved(home_by_cradle)
  expect color_near(tab, "Cradle", 0.0, -25.0) == fur
  expect color_near(tab, "Kettle", 0.0, -25.0) != fur
  press_each(tab, ["Sleep in the den", "Sleep in the den"])
  expect color_near(tab, "Cradle", 0.0, -25.0) != fur
}

test "both winters can be won with the bear by presses on the page" {
  set_time_limit(3m)
  tab = braved([])
  holes = Fjord.from_seed(1).next_ice().holes
  for move in won(1, has_bear: true) {
    match move {
      :swim(to) => tab.click(hole(holes[to].name))
      :fish => tab.press("f")
      :take_pup | :leave_pup => tab.press("p")
      :sleep => tab.click(css(".bed button:last-child"))
      :set_out => tab.click("Begin its first winter")
    }
  }

  expect text_of(tab, "#outcome") == "A map of its own" and tab.is_visible("Without the bear")
}
