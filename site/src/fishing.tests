// With no fish under the seal, "Fish" goes to the nearest ones.
import test_tabs { BrowserTab, css }
import ./helpers {
  after_presses, hole, load, moved_on, news, open_game, press_each, save_unheard, saved_game,
  saved_journal, saved_text, stored, text_of,
}
import ./rules/game { Season }
import ./rules/helpers as rules { finished_by, to_first_winter, to_spring, won }

with test_tabs

// The button's words and its number.
fn button(tab: BrowserTab) -> Text {
  text_of(tab, "#fish") + (if tab.count(css("#fish.unavailable")) == 1 { ", grayed" } else { "" })
}

// Where the seal that's guided is, its strength and its fat.
fn seal(tab: BrowserTab) -> Text {
  game = saved_game(tab)
  gauges = tab.texts(css(".gauge b"))
  "{game.sea.holes[game.leader().at].name}, {gauges[0]}, {gauges[1]}"
}

// A hole's price, name and fish.
fn marker(tab: BrowserTab, name: Str) -> Text { text_of(tab, "[aria-label='{name}']") }

// What's said of a press on the grayed button, and of F. Neither spends anything.
fn refusal(tab: BrowserTab) -> Text {
  expect button(tab) == "Fish 3, grayed"
  saved = stored(tab)
  tab.click(css("#fish"))
  said = news(tab)
  tab.reload()
  tab.press("f")
  expect news(tab) == said and stored(tab) == saved
  said
}

test "one press swims to the nearest fish and dives, and one Undo takes both back" {
  tab = open_game()
  expect button(tab) == "Fish at Old Claw 8"
  tab.click(css("#fish"))
  expect seal(tab) == "Old Claw, 22, 12" and news(tab) == "She caught 3 fish."
  expect refusal(tab) == "She can't eat any more."
  tab.click("Undo")
  expect seal(tab) == "Den, 30, 9" and button(tab) == "Fish at Old Claw 8"
}

test "over an empty ground the button and F go on to the next, but a press on her hole doesn't" {
  tab = after_presses(["Fish", "Home to sleep", "Fish"])
  expect seal(tab) == "Old Claw, 23, 11" and marker(tab, "Old Claw") == "Old Claw 0"
  expect button(tab) == "Fish at Fox Step 14"
  tab.click(hole("Old Claw"))
  expect seal(tab) == "Old Claw, 23, 11" and news(tab) == "There are no fish here."
  tab.press("f")
  expect seal(tab) == "Fox Step, 9, 12"
}

test "with fish under her, the button only dives" {
  tab = after_presses(["Kettle"])
  expect button(tab) == "Fish 3"
  tab.click(css("#fish"))
  expect seal(tab) == "Kettle, 20, 12"
}

test "of two holes with the same price and fish, it takes the first in the alphabet" {
  tab = after_presses(["Fox Step", "Home to sleep"])
  expect marker(tab, "Fox Step") == "6 Fox Step 7" and marker(tab, "Old Claw") == "6 Old Claw 7"
  expect button(tab) == "Fish at Fox Step 9"
}

test "of two holes with the same price, it takes the one with more fish" {
  tab = after_presses(["Blue Eye", "Fish", "Home to sleep"])
  expect marker(tab, "Fox Step") == "6 Fox Step 4" and marker(tab, "Old Claw") == "6 Old Claw 7"
  expect button(tab) == "Fish at Old Claw 9"
}

test "the trip can take the last of her strength, but isn't begun if she can't dive at its end" {
  tab = after_presses(["Cradle", "Sigh", "Whisker"])
  expect seal(tab) == "Whisker, 6, 9" and button(tab) == "Fish at Old Claw 6"
  tab.click(css("#fish"))
  expect seal(tab) == "Old Claw, 0, 12"

  load(tab, 1, [])
  press_each(tab, ["Cradle", "Raven", "Whisker"])
  expect marker(tab, "Old Claw") == "3 Old Claw 6"
  expect refusal(tab) == "She hasn't the strength for that today. Fishing at Old Claw would take 6."
  expect seal(tab) == "Whisker, 5, 9"
}

test "the pup comes along once it has the breath, and learns the way" {
  tab = after_presses(["Fish", "Home to sleep", "Take pup"])
  expect refusal(tab) == "They can get to no fish."
  for _ in 0..4 { press_each(tab, ["Cradle", "Den"]) }
  press_each(tab, ["Sleep in the den", "Take pup", "Cradle"])
  expect button(tab) == "Fish at Old Claw 16"
  tab.click(css("#fish"))
  expect seal(tab) == "Old Claw, 11, 8" and text_of(tab, ".pup small") == "breath 154 m"
  expect text_of(tab, "#pups-map") == "Pup's map: 4 holes, 3 routes, 1 of 4 grounds"

  // These are the den, Anvil and Old Claw.
  expect saved_journal(tab).turns.last()?.moves == [:swim(0), :swim(2), :swim(8), :fish]
}

test "it passes over the bear's hole, and leaves scent all the way" {
  tab = after_presses(["How to play", "Brave the bear", "Fish", "Home to sleep"])
  expect news(tab) == "The night passed, and the bear is at Old Claw."
  expect button(tab) == "Fish at Fox Step 11"
  tab.click(css("#fish"))
  expect seal(tab) == "Fox Step, 19, 12"
  expect text_of(tab, "[aria-label='Blue Eye'] .scent") == "1"
  expect text_of(tab, "[aria-label='Fox Step'] .scent") == "2"
}

test "a young seal that's full isn't sent to fish, but is once it's hungry" {
  tab = open_game()
  load(tab, 1, to_first_winter(won(1)))
  expect seal(tab) == "Den, 20, 12" and refusal(tab) == "It can't eat any more."
  tab.press("s")
  expect marker(tab, "Old Claw") == "7 Old Claw 7" and button(tab) == "Fish at Old Claw 10"
  tab.press("f")
  expect seal(tab) == "Old Claw, 10, 12"
}

test "F goes nowhere in spring" {
  moves = finished_by(none)
  tab = open_game()
  load(tab, 1, moves)
  tab.press("f")
  expect news(tab) == "That can't be done now."
  expect stored(tab) == saved_text(1, moves)
}

test "in a tab that has fallen behind, the button only catches up, whether or not it's grayed" {
  tab = after_presses(each(List<Text>(), ["Sleep in the den", "Take pup"]))
  saved = save_unheard(tab, [:sleep, :sleep])
  tab.click(css("#fish"))
  expect news(tab) == moved_on
  expect stored(tab) == saved and text_of(tab, "#day") == "Day 3 of 16"
}

// Returns whether the button offered a trip.
fn check_button(tab: BrowserTab) -> Bool {
  (was, said) = (saved_game(tab), button(tab))
  tab.click(css("#fish"))
  now = saved_game(tab)
  if said == "Fish 3, grayed" {
    expect now == was
    return false
  }

  is_trip = now.leader().at != was.leader().at
  name = if is_trip { "Fish at {now.sea.holes[now.leader().at].name}" } else { "Fish" }
  expect said == "{name} {was.strength - now.strength}" and now.leader_fat() > was.leader_fat()
  tab.press("u")
  expect saved_game(tab) == was
  is_trip
}

test "all through both winters, it spends what it shows, and the seal eats where it says" {
  set_time_limit(3m)
  (seed, has_bear) = each((2, false), (3, true))
  moves = won(seed, has_bear: has_bear)
  tab = open_game()
  var trips = List<Season>()
  spring = to_spring(moves).size
  for count in 0..moves.size {
    // The first winter is far longer, so it's only sampled.
    if count <= spring and count % 5 != 0 { continue }
    load(tab, seed, moves[..count], has_bear: has_bear)
    if saved_game(tab).is_under_way() and check_button(tab) { trips.push(saved_game(tab).season) }
  }

  expect trips.size >= 10 and trips.has(:nursing) and trips.has(:alone)
}
