// The second half of a double click is never a press that the player meant.
import test_tabs { BrowserTab, css }
import ./helpers { hole, load, news, open_game, text_of }
import ./rules/fjord { Fjord }
import ./rules/game { Move }
import ./rules/helpers as rules { won }

with test_tabs

test "a double click on a hole swims there, and doesn't fish as well" {
  tab = open_game()
  tab.double_click(hole("Kettle"))
  expect text_of(tab, ".gauge b") == "23 | 9 | 4"
  expect news(tab).starts_with("She came up at Kettle")
}

type Day = first | with_pup | alone

fn moves_to(day: Day) -> List<Move> {
  all_moves = won(1)
  match day {
    :first => [:swim(1)]
    :with_pup => [:sleep, :take_pup]
    :alone => all_moves[..(all_moves.find(:set_out) else panic("it never set out")) + 1]
  }
}

// What's saved after a press on each of the holes and the day's buttons, from the same game.
fn saves_after(tab: BrowserTab, moves: [Move], press: fn(Str)) -> List<Text?> {
  load(tab, 1, moves)
  targets = Fjord.from_seed(1).next_ice().holes.map(state => hole(state.name))
    + ["#fish", "#call_pup", "#bedtime", "#sleep_here"].map(id => css(id))

  var saves = List<Text?>()
  for target in targets.filter(target => tab.count(target) == 1) {
    load(tab, 1, moves)
    press(target)
    saves.push(tab.stored(:local, "winter"))
  }

  saves
}

test "a double click on any hole, or any of the day's buttons but Undo, does what one click does" {
  set_time_limit(2m)
  (day, is_animated) = each((Day.first, true), (Day.with_pup, false), (Day.alone, false))
  tab = open_game(is_animated: is_animated)
  moves = moves_to(day)
  after_one = saves_after(tab, moves, target => tab.click(target))
  expect saves_after(tab, moves, target => tab.double_click(target)) == after_one
  expect Set.of(after_one).size > 3
}
