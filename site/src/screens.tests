// What can be seen at once, on screens of each size.
import test_tabs { BoundingBox, BrowserTab, css, wait }
import ./helpers {
  after_presses, hole, load, open_game, open_in_spring, press_each, stored, text_of,
  to_the_hungry_pup,
}
import ./rules/fjord { Fjord }
import ./rules/game { Ending, Game, Move }
import ./rules/helpers as rules { any_press, finished_by, holes_to_try, needs_bear, wander, won }
import ./rules/meal { next_meal }
import ./rules/offer
import ./words

with test_tabs

data Screen { width: Int, height: Int }

fn Screen.holds(self, box: BoundingBox) -> Bool {
  // The browser rounds how far it has scrolled to a whole pixel.
  box.x >= 0.0
    and box.y > -1.0
    and box.x + box.width <= F64(@width)
    and box.y + box.height < F64(@height + 1)
}

// Everything that the selector matches is wholly on the screen, and none covers another.
fn expect_in_view(tab: BrowserTab, screen: Screen, selector: Str) {
  boxes = tab.bounding_boxes(css(selector))
  for i, box in boxes {
    expect screen.holds(box)
    expect boxes[..i].filter(other => other.overlaps(box)) == []
  }
}

fn show_on(tab: BrowserTab, screen: Screen) {
  tab.resize(screen.width, screen.height)
  scroll(tab, -2000.0)
}

fn scroll(tab: BrowserTab, pixels: F64) {
  tab.scroll_by(css("#undo"), 0.0, pixels)
  wait(300ms)
}

test "a phone shows every hole, the seals' figures and the buttons with no scrolling" {
  phone = Screen { width: 390, height: 800 }
  tab = open_game()
  show_on(tab, phone)
  press_each(tab, to_the_hungry_pup)
  expect_in_view(tab, phone, "h1")
  expect text_of(tab, ".gauge b, .pup small") == "27 | 12 | 1 | breath 109 m"
  expect_in_view(tab, phone, ".marker, .gauge b, .pup small, .controls button")
  expect_in_view(tab, phone, "#sleep_here .mark")
}

test "a smaller phone shows the strength and the fat with the buttons, at either end of the page" {
  phone = Screen { width: 375, height: 667 }
  tab = open_game()
  show_on(tab, phone)
  expect text_of(tab, ".gauge b") == "30 | 9 | 4"
  expect_in_view(tab, phone, ".gauge b, .controls button")
  scroll(tab, 2000.0)
  expect tab.bounding_box(css("h1")).y < 0.0
  expect_in_view(tab, phone, ".gauge b, .controls button")
}

// Between them, these have every set of buttons and figures, and the longest forecasts.
type Day = first | one_marked | both_marked | alone

fn open_on(day: Day) -> BrowserTab {
  match day {
    :first => open_game()
    :one_marked => after_presses(to_the_hungry_pup)
    :both_marked => after_presses(["Sleep in the den", "Sleep in the den", "Take pup", "Cradle"])
    :alone => {
      tab = open_in_spring(true)
      tab.click("Begin its first winter")
      tab
    }
  }
}

const sizes: List<(Int, Int)> = [
  (320, 568), (360, 640), (375, 667), (390, 800), (412, 915), (768, 1024),
  (667, 375), (844, 390), (1024, 600), (1280, 800),
]

test "on any screen, however far it's scrolled, the figures are in view with the buttons" {
  set_time_limit(3m)
  tab = open_on(each(Day.all))
  for (width, height) in sizes {
    screen = Screen { width, height }
    show_on(tab, screen)
    expect not tab.overflows_horizontally(css("html"))
    if width >= 375 and height >= 667 {
      expect_in_view(tab, screen, ".board, .caption, .gauge, .controls button")
    }

    for pixels in [100.0, 100.0, 2000.0] {
      expect_in_view(tab, screen, ".gauge > *, .controls button")
      scroll(tab, pixels)
    }

    // By the end, the last line of the forecasts has come out from under them.
    expect_in_view(
      tab,
      screen,
      ".gauge > *, .controls button, #tonight section:last-child li:last-child",
    )
  }
}

// The caption's news is whole, and nothing covers it or the hole.
fn expect_news_in_view(tab: BrowserTab, screen: Screen, name: Str) {
  (caption, said) = (tab.bounding_box(css(".caption")), tab.bounding_box(css("#news")))
  expect said.y > caption.y - 1.0 and said.y + said.height < caption.y + caption.height + 1.0
  expect_in_view(tab, screen, "[aria-label='{name}'], #news, .dock")
}

test "a small phone shows why a hole is too far, with the hole" {
  phone = Screen { width: 375, height: 667 }
  tab = open_game()
  show_on(tab, phone)
  for name in ["Sleep in the den", "Take pup", "Anvil"] { tab.tap(name) }
  expect text_of(tab, "#news").contains("It's 138 m")
  expect_news_in_view(tab, phone, "Anvil")
}

// The holes that can be tried for, by the size of their words and then their names, most first.
fn tries_by_words(game: Game) -> List<(Int, Text)> {
  sized = holes_to_try(game).map(i => (Int(words.prospect(game, i).size), game.sea.holes[i].name))
  sized.sorted().reversed()
}

// The first moves of a game that's won, up to where the most is said of a try, and the holes that
// are then too far.
fn wordiest_tries(seed: Int) -> (List<Move>, List<Text>) {
  moves = won(seed)
  var game = Game(Fjord.from_seed(seed)), wordiest = List<(Int, Text)>(), played = 0
  for count, move in moves {
    tries = tries_by_words(game)
    if tries.size > 1 and tries > wordiest { (wordiest, played) = (tries, count) }
    _ = game.play(move) catch _ { panic("a move was refused") }
  }

  (moves[..played], wordiest.map(((_, name)) => name))
}

const from_small_phone_up: List<(Int, Int)> = [
  (375, 667), (375, 740), (390, 770), (390, 800), (412, 915), (600, 667),
  (704, 667), (705, 667), (768, 1024), (1025, 667), (1280, 800),
]

test "from 375 by 667 up, the longest words for a press are in view with the whole map" {
  set_time_limit(3m)
  (moves, names) = wordiest_tries(10)
  tab = open_game()
  load(tab, 10, moves)
  for (width, height) in from_small_phone_up {
    screen = Screen { width, height }
    show_on(tab, screen)
    tab.tap(hole(names[0]))
    expect text_of(tab, "#news").size > 180
    expect_news_in_view(tab, screen, names[0])
    expect_in_view(tab, screen, ".board, .caption, .dock")

    // The player scrolls down through the caption and the page, and presses another hole.
    for _ in 0..2 {
      tab.scroll_by(css("#news"), 0.0, 100.0)
      wait(300ms)
    }

    tab.tap(hole(names[1]))
    expect_news_in_view(tab, screen, names[1])
  }
}

test "a small phone shows the bear's day, and then all of the ending when she's caught" {
  set_time_limit(2m)
  phone = Screen { width: 375, height: 667 }
  tab = open_game()
  show_on(tab, phone)
  for name in ["How to play", "Brave the bear", "Kettle"] { tab.tap(name) }
  for id in ["#fish", "#bedtime"] { tab.tap(css(id)) }
  expect text_of(tab, ".marker:has(.scent)") == "1 Cradle | 9 1 Kettle 4"
  expect_in_view(tab, phone, ".board, .caption, .gauge, .controls button")
  expect_in_view(tab, phone, "#news, #advice, .dock")
  for box in tab.bounding_boxes(css(".cost, .name")) {
    expect tab.bounding_boxes(css(".scent")).filter(scent => scent.overlaps(box)) == []
  }

  for name in ["Undo", "Sleep here"] { tab.tap(name) }
  expect text_of(tab, "#outcome") == "The bear has caught the mother"
  expect_in_view(tab, phone, whole_outcome)
}

const whole_outcome = "h1, .board, #news, #outcome, #story, .outcome h3, dt, dd, .choices button"

test "a small phone shows all of spring and of every ending, even if the page had been scrolled" {
  set_time_limit(3m)
  phone = Screen { width: 375, height: 667 }
  tab = open_game()
  show_on(tab, phone)
  for ending in [none] + Ending.all.map(ending => some(ending)) {
    moves = finished_by(ending)
    load(tab, 1, moves[..moves.size - 1], has_bear: needs_bear(ending))
    scroll(tab, 2000.0)
    tab.tap(css(".bed button:last-child"))
    wait(1s)
    expect_in_view(tab, phone, whole_outcome)
    expect not tab.overflows_horizontally(css("html"))
  }
}

test "a double click on a button that goes back only asks, and a small phone shows the question" {
  set_time_limit(3m)
  phone = Screen { width: 375, height: 667 }
  tab = open_game()
  show_on(tab, phone)
  for (ending, button) in [
    (none, "Go back three days"),
    (some(Ending.pup_starved), "Go back three days"),
    (some(Ending.young_starved), "Try this winter again"),
    (some(Ending.young_starved), "Go back to its mother"),
  ] {
    load(tab, 1, finished_by(ending))
    saved = stored(tab)
    wait(1s)
    tab.double_click(button)
    wait(1s)
    expect stored(tab) == saved and tab.count(css("dialog button")) == 2
    expect_in_view(tab, phone, "dialog :is(h2, p, button)")
    tab.tap("Keep playing")
  }
}

test "a small phone shows that a yes came too late" {
  set_time_limit(2m)
  phone = Screen { width: 375, height: 667 }
  tab = open_game()
  show_on(tab, phone)
  ways: List<List<Text>> = [["How to play", "Another fjord"], ["Go back three days"]]
  for buttons in ways {
    load(tab, 1, [])
    scroll(tab, 2000.0)
    load(tab, 1, finished_by(none))
    for button in buttons { tab.tap(button) }
    load(tab, 1, [:sleep], has_bear: true)
    wait(1s)
    tab.tap(css("[role=alertdialog] button:last-child"))
    expect text_of(tab, "#news").contains("has moved on") and tab.count(css("dialog")) == 0
    expect_news_in_view(tab, phone, "Den")
  }
}

test "a small phone shows all of the guide, with its buttons" {
  set_time_limit(2m)
  phone = Screen { width: 375, height: 667 }
  tab = open_game()
  show_on(tab, phone)
  for moves in [List<Move>(), [:sleep]] {
    load(tab, 1, moves, has_bear: true)
    tab.tap("How to play")
    wait(1s)
    expect_in_view(tab, phone, ".guide :is(h2, .lead, li, button)")
    (guide, footer) = (tab.bounding_box(css(".guide")), tab.bounding_box(css(".guide footer")))
    expect footer.y + footer.height < guide.y + guide.height
    tab.press("escape")
  }
}

// The moves up to where a press says the most about the bear, and the hole to press.
fn wordiest_about_bear(seed: Int, is_try: Bool) -> (List<Move>, Text) {
  var longest = 0, found: (List<Move>, Text) = ([], "")
  wander(seed, true, 1, any_press, (game, moves) => {
    for i, state in game.sea.holes {
      if not offer.is_cut_off_by_bear(game, i) { continue }
      size = words.prospect(game, i).size
      if size > longest and holes_to_try(game).has(i) == is_try {
        (longest, found) = (size, (moves, state.name))
      }
    }
  })

  found
}

test "a small phone shows the longest words for a hole that the bear cuts off" {
  set_time_limit(2m)
  phone = Screen { width: 375, height: 667 }
  (is_try, least) = each((true, 180), (false, 130))
  (moves, name) = wordiest_about_bear(15, is_try)
  tab = open_game()
  load(tab, 15, moves, has_bear: true)
  show_on(tab, phone)
  tab.tap(hole(name))
  said = text_of(tab, "#news")
  expect said.contains("bear is in the way") and said.size > least
  expect_news_in_view(tab, phone, name)
}

// The button's icon, words and number are whole, and the day's buttons still take two rows.
fn expect_whole_fish_button(tab: BrowserTab, screen: Screen) {
  expect_in_view(tab, screen, ".gauge, .controls button")
  expect_in_view(tab, screen, "#fish > :is(.words, small)")
  button = tab.bounding_box(css("#fish"))
  for box in tab.bounding_boxes(css("#fish :is(svg, .words, .place, small)")) {
    expect button.x <= box.x and box.x + box.width <= button.x + button.width
    expect button.y <= box.y and box.y + box.height <= button.y + button.height
  }

  expect button.height == 40.0 and tab.bounding_box(css("#undo")).y == button.y
}

test "a small phone shows the trip to the nearest fish, with the other buttons and the whole map" {
  phone = Screen { width: 375, height: 667 }
  tab = after_presses(["Fish", "Home to sleep", "Fish"])
  show_on(tab, phone)
  expect text_of(tab, "#fish") == "Fish at Fox Step 14"
  expect_whole_fish_button(tab, phone)
  expect_in_view(tab, phone, "h1, .board, .caption, .gauge, #pups-map, .controls button")

  // A second press lands on the button that the first one did, though its words are shorter now.
  boxes = tab.bounding_boxes(css(".controls > button"))
  tab.tap(css("#fish"))
  expect text_of(tab, "#fish") == "Fish 3"
  expect tab.bounding_boxes(css(".controls > button")) == boxes
}

// A fjord, and the moves up to where "Leave pup" is beside a trip of 10 or more to the named hole.
fn to_wide_trip(name: Str) -> (Int, List<Move>) {
  for seed in 1..=200 {
    moves = won(seed)
    var game = Game(Fjord.from_seed(seed))
    for count, move in moves {
      if game.is_pup_along
          and next_meal(game) is :trip(trip)
          and trip.cost() >= 10
          and game.sea.holes[trip.hole].name == name {
        return (seed, moves[..count])
      }

      _ = game.play(move) catch _ { panic("a move was refused") }
    }
  }

  panic("no trip went there")
}

test "on any screen, the longest names fit the button for the nearest fish" {
  set_time_limit(3m)
  name = each("Moonwell", "Old Claw")
  (seed, moves) = to_wide_trip(name)
  tab = open_game()
  load(tab, seed, moves)
  expect text_of(tab, "#fish .words, #call_pup") == "Fish at {name} | Leave pup"
  for (width, height) in sizes {
    screen = Screen { width, height }
    show_on(tab, screen)
    expect_whole_fish_button(tab, screen)
    if width >= 375 and height >= 667 { expect_in_view(tab, screen, ".board, .caption, .dock") }
  }
}
