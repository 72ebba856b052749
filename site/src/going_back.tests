// Each button that goes back leads to its own morning, however and whenever the winter ended.
import test_tabs { BrowserTab }
import ./helpers {
  accept, after_presses, figures, is_asking, load, open_game, press_each, saved_text, stored,
  text_of, words_of,
}
import ./rules/fjord { Fjord }
import ./rules/game { Ending, Game, Move, Season }
import ./rules/helpers as rules { finished_games, to_spring }

with test_tabs

// A game in the first fjord that has reached spring or an ending.
data Finished { moves: List<Move>, has_bear: Bool }

// The moves up to the start of a day, going by the game's own calendar and not by counting nights.
fn Finished.to_morning(self, season: Season, day: Int) -> List<Move> {
  var game = Game(Fjord.from_seed(1), has_bear: @has_bear)
  for count, move in @moves {
    if game.season == season and game.day == day { return @moves[..count] }
    _ = game.play(move) catch _ { panic("a move was refused") }
  }

  panic("that morning never came")
}

fn question(button: Str, day: Int) -> Text {
  match button {
    "Go back three days" => "Go back to day {day}?"
    "Try this winter again" => "Go back to day {day} of its winter?"
    "Go back to its mother" => "Go back to day {day} of its mother's winter?"
    "Start over" => "Give up this winter?"
    else => ""
  }
}

fn expect_morning(tab: BrowserTab, game: Finished, button: Str, season: Season, day: Int) {
  load(tab, 1, game.moves, has_bear: game.has_bear)
  tab.click(button)
  expect text_of(tab, "dialog h2") == question(button, day)
  if is_asking(tab) { accept(tab) }
  expect text_of(tab, "#day") == "Day {day} of {if season == :alone { 8 } else { 16 }}"
  expect stored(tab) == saved_text(1, game.to_morning(season, day), has_bear: game.has_bear)
}

test "every button that goes back leads to its morning, from every ending and whatever the day" {
  set_time_limit(3m)
  tab = open_game()
  games = finished_games()
  for (ending, day), moves in games {
    expect_mornings(tab, Finished { moves, has_bear: false }, ending, day)
  }

  // A button that went back even one night too few would miss from the last day.
  expect games.has((some(:young_starved), 8)) and games.has((some(:mother_starved), 16))
  expect Set.of(games.keys().map(((ending, _)) => ending)).size == 6
}

test "with the bear they lead to the same mornings and keep it, and being caught is like starving" {
  set_time_limit(3m)
  tab = open_game()
  games = finished_games(has_bear: true)
  for (ending, day), moves in games {
    expect_mornings(tab, Finished { moves, has_bear: true }, ending, day)
  }

  expect games.has((some(:mother_caught), 1)) and games.has((some(:mother_caught), 16))
  expect games.has((some(:young_caught), 8)) and games.has((some(:survived), 8))
}

fn expect_mornings(tab: BrowserTab, game: Finished, ending: Ending?, day: Int) {
  match ending {
    none => expect_morning(tab, game, "Go back three days", :nursing, 14)
    some(:survived) => expect_morning(tab, game, "Play this fjord again", :nursing, 1)
    some(:young_starved | :young_caught) => {
      expect_morning(tab, game, "Try this winter again", :alone, 1)
      expect_morning(tab, game, "Go back to its mother", :nursing, 12)
    }
    some(:mother_starved | :pup_starved | :den_frozen | :mother_caught) => {
      expect_morning(tab, game, "Go back three days", :nursing, max(day - 2, 1))
      expect_morning(tab, game, "Start over", :nursing, 1)
    }
  }
}

test "a young seal that starved on day 6 tries again with all that it set out with" {
  moves = finished_games().get((some(:young_starved), 6)) else panic("it didn't starve that day")
  all_it_has = "#day, #strength b, .pup b, .pup small, #pups-map, .marker"
  tab = open_game()
  load(tab, 1, to_spring(moves))
  tab.click("Begin its first winter")
  set_out_with = text_of(tab, all_it_has)

  load(tab, 1, moves)
  press_each(tab, ["Try this winter again", "Go back"])
  expect text_of(tab, "#day, #strength b") == "Day 1 of 8 | 20"
  expect text_of(tab, all_it_has) == set_out_with
  expect words_of(tab, "Den").ends_with("It is here.")
}

test "going back three days from a loss asks first, and declining changes nothing" {
  tab = after_presses(["Old Claw", "Sleep here", "Sleep here", "Sleep here", "Fish", "Thimble"])
  press_each(tab, ["Thimble", "Sleep here"])
  (saved, shown) = (stored(tab), tab.screen())
  expect text_of(tab, "#outcome") == "The pup has starved"

  tab.click("Go back three days")
  expect text_of(tab, "dialog h2") == "Go back to day 2?"
  tab.click("Keep playing")
  expect stored(tab) == saved and tab.screen() == shown

  press_each(tab, ["Go back three days", "Go back"])
  expect figures(tab) == "Day 2 of 16 | 30 | 7 | 3"
}
