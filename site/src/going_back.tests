// Each button that goes back leads to its own morning, however and whenever the winter ended.
import test_tabs { BrowserTab }
import ./helpers { hole, load, open_game, saved_text, text_of }
import ./rules/fjord { Fjord }
import ./rules/game { Game, Move, Season }
import ./rules/helpers as rules { finished_games }

with test_tabs

// The moves up to the start of a day, going by the game's own calendar and not by counting nights.
fn to_morning(moves: [Move], season: Season, day: Int) -> List<Move> {
  var game = Game(Fjord.from_seed(1))
  for count, move in moves {
    if game.season == season and game.day == day { return moves[..count] }
    _ = game.play(move) catch _ { panic("a move was refused") }
  }

  panic("that morning never came")
}

fn expect_morning(tab: BrowserTab, moves: [Move], button: Str, season: Season, day: Int) {
  load(tab, 1, moves)
  tab.click(button)
  if button == "Start over" { tab.click("Give up") }
  expect text_of(tab, "#day") == "Day {day} of {if season == :alone { 8 } else { 16 }}"
  expect tab.stored(:local, "winter") == saved_text(1, to_morning(moves, season, day))
}

test "every button that goes back leads to its morning, from every ending and whatever the day" {
  set_time_limit(3m)
  tab = open_game()
  games = finished_games()
  for (ending, day), moves in games {
    match ending {
      none => expect_morning(tab, moves, "Go back three days", :nursing, 14)
      some(:survived) => expect_morning(tab, moves, "Play this fjord again", :nursing, 1)
      some(:young_starved) => {
        expect_morning(tab, moves, "Try this winter again", :alone, 1)
        expect_morning(tab, moves, "Go back to its mother", :nursing, 12)
      }
      some(:mother_starved | :pup_starved | :den_frozen) => {
        expect_morning(tab, moves, "Go back three days", :nursing, day - 2)
        expect_morning(tab, moves, "Start over", :nursing, 1)
      }
    }
  }

  // A button that went back even one night too few would miss from the last day.
  expect games.has((some(:young_starved), 8)) and games.has((some(:mother_starved), 16))
  expect Set.of(games.keys().map(((ending, _)) => ending)).size == 6
}

test "a young seal that starved on day 6 tries again with all that it set out with" {
  moves = finished_games().get((some(:young_starved), 6)) else panic("it didn't starve that day")
  figures = "#day, #strength b, .pup b, .pup small, #pups-map, .marker"
  tab = open_game()
  load(tab, 1, moves[..moves.find(:set_out) else panic("it never set out")])
  tab.click("Begin its first winter")
  set_out_with = text_of(tab, figures)

  load(tab, 1, moves)
  tab.click("Try this winter again")
  expect text_of(tab, "#day, #strength b") == "Day 1 of 8 | 20"
  expect text_of(tab, figures) == set_out_with
  expect (tab.attribute(hole("Den"), "aria-description") else "").ends_with("It is here.")
}
