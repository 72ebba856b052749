// The page starts in fjord 1, where these holes are this far from the den on the first day: Cradle
// 85 m, Anvil 137 m, Blue Eye 145 m, Old Claw 228 m and Kettle 246 m. The last two have fish.
import json
import test_tabs { BrowserTab, TestColor, css, open_blank_tab, wait }
import ./rules/fjord { Fjord }
import ./rules/game { Game, Move }
import ./rules/journal { Journal, Turn }
import ./rules/robot

// With the animations off, each press shows its result at once.
pub fn open_game(is_animated: Bool = false) -> BrowserTab {
  tab = open_blank_tab()
  tab.set_reduced_motion(not is_animated)
  tab.set_frame_rate(4)
  tab.visit("/")
  tab.click("Begin")
  tab
}

// Opens the page on a saved game, in which the robot has reached spring.
pub fn open_in_spring(teaches: Bool) -> BrowserTab {
  var game = Game(Fjord.from_seed(1))
  turns = robot.play_season(edit game, 200, teaches: teaches).map(moves => Turn { moves })
  tab = open_game()
  store(tab, json.encode(Journal { seed: 1, turns }))
  tab.reload()
  tab
}

const save_key = "winter"

// The save's text, or none if nothing has been saved.
pub fn stored(tab: BrowserTab) -> Text? { tab.stored(:local, save_key) }

// Writes the save as another tab would.
pub fn store(tab: BrowserTab, text: Str?, is_heard: Bool = true) {
  tab.store(:local, save_key, text, is_heard: is_heard)
}

pub fn saved_journal(tab: BrowserTab) -> Journal {
  json.try_decode<Journal>(stored(tab) else "") else panic("the save can't be read")
}

// The game as it really stands, while the figures on the page may lag behind it.
pub fn saved_game(tab: BrowserTab) -> Game { saved_journal(tab).game() }

// The save of a game in which each of these moves was a press.
pub fn saved_text(seed: Int, moves: [Move], has_bear: Bool = false) -> Text {
  json.encode(Journal { seed, has_bear, turns: moves.map(move => Turn { moves: [move] }) })
}

pub fn load(tab: BrowserTab, seed: Int, moves: [Move], has_bear: Bool = false) {
  store(tab, saved_text(seed, moves, has_bear: has_bear))
}

// Another tab saves a game, and this one doesn't hear of it, as happens while it's frozen.
pub fn save_unheard(tab: BrowserTab, moves: [Move]) -> Text {
  saved = saved_text(1, moves)
  store(tab, saved, is_heard: false)
  saved
}

pub const moved_on = "The game has moved on in another tab, so that wasn't done."

pub fn after_presses(names: [Text]) -> BrowserTab {
  tab = open_game()
  press_each(tab, names)
  tab
}

// Each name is a hole's, a button's words or a key.
pub fn press_each(tab: BrowserTab, names: [Text]) {
  for name in names {
    match name {
      "F" | "P" | "S" => tab.press(name.lower_ascii())
      "Fish" => tab.click(css("#fish"))
      "Home to sleep" => tab.click(css("#bedtime"))
      else => tab.click(name)
    }
  }
}

// These lead to day 4, with the mother at Kettle and the pup down to its last fat.
pub const to_the_hungry_pup: List<Text> = [
  "Kettle", "Fish", "Sleep here", "Fish", "Sleep here", "Fish", "Sleep here", "Fish",
]

pub fn hole(name: Str) -> Text { css(".marker[aria-label='{name}']") }

pub fn text_of(tab: BrowserTab, selector: Str) -> Text { tab.texts(css(selector)).join(" | ") }

pub fn news(tab: BrowserTab) -> Text { text_of(tab, "#news") }

// The day, the strength that's left, and each seal's fat.
pub fn figures(tab: BrowserTab) -> Text { text_of(tab, "#day, .gauge b") }

// The buttons that carry the mark of danger.
pub fn marked(tab: BrowserTab) -> Text { text_of(tab, "button:has(.mark svg)") }

// What a screen reader is told of a hole.
pub fn words_of(tab: BrowserTab, name: Str) -> Text {
  tab.attribute(hole(name), "aria-description") else panic("the hole has no words")
}

pub fn is_asking(tab: BrowserTab) -> Bool { tab.count(css("[role=alertdialog]")) > 0 }

// Says yes to the question that's open, whatever its words are.
pub fn accept(tab: BrowserTab) { tab.click(css("[role=alertdialog] button:last-child")) }

// The map's color near a hole's button. The offset is in meters, and the button is 72 across.
pub fn color_near(tab: BrowserTab, name: Str, east: F64, south: F64) -> TestColor {
  wait(300ms)
  (button, map) = (tab.bounding_box(hole(name)), tab.bounding_box(css("#map")))
  meter = button.width / 72.0
  tab.color_at(
    css("#map"),
    button.x - map.x + (36.0 + east) * meter,
    button.y - map.y + (36.0 + south) * meter,
  )
}

pub const water = TestColor { r: 10, g: 35, b: 66, a: 255 }
