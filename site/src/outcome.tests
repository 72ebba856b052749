import test_tabs { BrowserTab, css, wait }
import ./helpers {
  color_near, figures, hole, load, news, open_game, open_in_spring, stored, text_of,
}
import ./orders
import ./rules/fjord { Fjord }
import ./rules/helpers as rules { finished_by, needs_bear, to_spring, won }
import ./rules/robot

with test_tabs

// Has the robot play a season, makes the same moves on the page, and compares them each morning.
fn follow_robot(tab: BrowserTab, edit game: Game) {
  var ahead = copy game
  for moves in robot.play_season(edit ahead, 200) {
    expect text_of(tab, "#day") == "Day {game.day} of {game.last_day()}"
    expect text_of(tab, ".pup b") == "{game.pup_fat}"
    for move in moves {
      match move {
        :swim(to) => tab.click(hole(game.sea.holes[to].name))
        :fish => tab.press("f")
        :sleep if tab.count(css("#sleep_here")) > 0 => tab.click(css("#sleep_here"))
        :sleep => tab.press("s")
        else => tab.press("p")
      }

      _ = game.play(move)
    }
  }
}

test "both winters can be played through on the page" {
  set_time_limit(3m)
  tab = open_game()
  var game = Game(Fjord.from_seed(1))
  follow_robot(tab, edit game)
  expect text_of(tab, "#outcome") == "Spring" and tab.count(css(".marker")) == game.pup.known.size
  expect tab.texts(css("dd"))[0] == "{game.pup.known.size} of 17"
  fishing_holes = tab.count(css(".marker .fish"))
  expect fishing_holes > 1 and tab.texts(css("dd"))[1] == "{fishing_holes} of 4"
  expect tab.texts(css("dd"))[2..] == ["{game.routes.size}", "{game.pup.breath} m"]

  tab.click("Begin its first winter")
  _ = game.play(:set_out)
  follow_robot(tab, edit game)
  expect text_of(tab, "#outcome") == "A map of its own"

  tab.click("Find another fjord")
  expect text_of(tab, "#day") == "Day 1 of 16" and tab.count(css(".marker")) == 14
  expect not (stored(tab) else "").contains(`"seed":1,`)
}

test "a pup that never swam sees only the den, and can go back to its mother" {
  tab = open_in_spring(false)
  expect text_of(tab, "dd") == "1 of 17 | 0 of 4 | 0 | 148 m"
  expect text_of(tab, "#story").ends_with("It doesn't know the way to any fish.")
  tab.click("Begin its first winter")
  expect text_of(tab, ".marker .name") == "Den" and color_near(tab, "Den", 200.0, 0.0).a > 220
  expect color_near(tab, "Den", 55.0, 20.0).a < 100

  fat = text_of(tab, ".pup b").to_int() else panic("the fat isn't a number")
  expect text_of(tab, "#tonight li") == "Its fat will be {fat - 4}."

  for _ in 0..3 { tab.press("s") }
  expect text_of(tab, "#outcome") == "The young seal has starved"
  tab.click("Try this winter again")
  tab.click("Go back")
  expect text_of(tab, "#day") == "Day 1 of 8"

  for _ in 0..3 { tab.press("s") }
  tab.click("Go back to its mother")
  tab.click("Go back")
  expect text_of(tab, "#day") == "Day 12 of 16"
}

test "spring doesn't count a ground that the pup's hole only drifted over late in the winter" {
  tab = open_game()
  load(tab, 1907, to_spring(won(1907)))
  expect tab.count(css(".marker .fish")) == 2 and tab.texts(css("dd"))[1] == "1 of 4"
  expect text_of(tab, "#story").contains("One fishing ground won't be enough")
  tab.click("Begin its first winter")
  expect text_of(tab, "#pups-map").ends_with("1 of 4 grounds")
}

test "the page warns before she starves, and afterward only a way back is offered" {
  tab = open_game()
  tab.press("s")
  expect tab.count(css(".urgent")) == 0
  tab.press("s")
  expect text_of(tab, ".urgent") == "She will starve tonight unless she eats."
  tab.press("s")
  expect text_of(tab, "#outcome") == "The mother has starved" and tab.is_disabled(hole("Anvil"))
  tab.press("s")
  expect news(tab) == "That can't be done now."
  tab.click("Go back three days")
  tab.click("Go back")
  expect text_of(tab, "#day") == "Day 1 of 16"
}

test "by touch, the night that starved her can be taken back" {
  tab = open_game()
  tab.resize(375, 667)
  for _ in 0..3 { tab.tap("Sleep in the den") }
  expect text_of(tab, "#outcome") == "The mother has starved"
  wait(1s)
  tab.tap("Undo")
  expect figures(tab) == "Day 3 of 16 | 30 | 2 | 5"
}

test "in spring and at every ending, a button does whatever a key does" {
  set_time_limit(2m)
  tab = open_game()

  // A mouse that was left on a hole would bring that one's words to the caption.
  tab.hover(css("h1"))
  for ending in [none] + Ending.all.map(ending => some(ending)) {
    moves = finished_by(ending)
    load(tab, 1, moves, has_bear: needs_bear(ending))
    (before, labels) = (stored(tab), tab.texts(css(".outcome button")))

    var by_key = List<Text?>()
    for command in orders.commands {
      tab.press(command.keys)
      if stored(tab) != before { by_key.push(stored(tab)) }
      load(tab, 1, moves, has_bear: needs_bear(ending))
    }

    expect labels.has("Undo")
    tab.tap("Undo")
    expect by_key == [stored(tab)] and news(tab) == "That's taken back."
  }
}
