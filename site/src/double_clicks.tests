// The second half of a double click is never a press that the player meant.
import test_tabs { BrowserTab, css, wait }
import ./helpers { hole, load, news, open_game, stored, text_of }
import ./rules/fjord { Fjord }
import ./rules/game { Ending, Move }
import ./rules/helpers as rules { finished_by, to_first_winter, won }

with test_tabs

test "a double click on a hole swims there, and doesn't fish as well" {
  tab = open_game()
  tab.double_click(hole("Kettle"))
  expect text_of(tab, ".gauge b") == "23 | 9 | 4"
  expect news(tab).starts_with("She came up at Kettle")
}

type Day = first | with_pup | alone

fn moves_to(day: Day) -> List<Move> {
  match day {
    :first => [:swim(1)]
    :with_pup => [:sleep, :take_pup]
    :alone => to_first_winter(won(1))
  }
}

// What's saved after a press on each of the holes and the day's buttons, from the same game.
fn saves_after(tab: BrowserTab, moves: [Move], press: fn(Str)) -> List<Text?> {
  load(tab, 1, moves)
  targets = Fjord.from_seed(1).next_ice().holes.map(state => hole(state.name))
    + ["#fish", "#call_pup", "#bedtime", "#sleep_here"].map(id => css(id))

  var saves = List<Text?>()
  for target in targets.filter(target => tab.count(target) == 1) {
    load(tab, 1, moves)
    press(target)
    saves.push(stored(tab))
  }

  saves
}

test "a double click on any hole, or any of the day's buttons but Undo, does what one click does" {
  set_time_limit(2m)
  (day, is_animated) = each((Day.first, true), (Day.with_pup, false), (Day.alone, false))
  tab = open_game(is_animated: is_animated)
  moves = moves_to(day)
  after_one = saves_after(tab, moves, target => tab.click(target))
  expect saves_after(tab, moves, target => tab.double_click(target)) == after_one
  expect Set.of(after_one).size > 3
}

// Double clicks the part of the button that ends the day where `button` will be next, if there is
// one. Returns whether there was.
fn double_click_over(tab: BrowserTab, moves: [Move], button: Str) -> Bool {
  show_last_evening(tab, moves)
  bed = tab.bounding_box(css(".bed button:last-child"))
  tab.click(css(".bed button:last-child"))
  (ended, next) = (stored(tab), tab.bounding_box(button))
  if not next.overlaps(bed) { return false }

  show_last_evening(tab, moves)
  x = (max(bed.x, next.x) + min(bed.x + bed.width, next.x + next.width)) / 2.0
  y = (max(bed.y, next.y) + min(bed.y + bed.height, next.y + next.height)) / 2.0
  tab.point_at(css(".bed button:last-child"), x - bed.x, y - bed.y)
  tab.double_click(css(".bed button:last-child"))
  expect stored(tab) == ended
  true
}

// The panel is scrolled to the end of the forecasts, so it moves when they go.
fn show_last_evening(tab: BrowserTab, moves: [Move]) {
  load(tab, 1, moves[..moves.size - 1])
  tab.scroll_by(css("#undo"), 0.0, 2000.0)
  wait(1s)
}

test "the second half of a double click that ends a winter doesn't press Undo" {
  set_time_limit(3m)
  tab = open_game(is_animated: each(false, true))
  var met = 0
  for ending in [none, some(Ending.pup_starved)] {
    moves = finished_by(ending)
    for (width, height) in [(375, 667), (390, 800), (844, 390), (1024, 500), (1280, 800)] {
      tab.resize(width, height)
      if double_click_over(tab, moves, "Undo") { met += 1 }
    }
  }

  expect met > 0
}

test "nor does it press another button, though on a phone they come up where the day's were" {
  set_time_limit(2m)
  tab = open_game()
  tab.resize(375, 640)
  var met = 0
  for ending in [none, some(Ending.pup_starved), some(Ending.survived)] {
    moves = finished_by(ending)
    load(tab, 1, moves)
    for button in tab.texts(css(".choices button")) {
      if button != "Undo" and double_click_over(tab, moves, button) { met += 1 }
    }
  }

  expect met >= 2
}
