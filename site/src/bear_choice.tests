// Choosing the bear, and keeping the choice.
import test_tabs { css, open_tab, role }
import ./helpers {
  load, news, open_game, press_each, saved_journal, saved_text, store, stored, text_of, words_of,
}
import ./rules/helpers as rules { won }
import ./rules/journal { Journal }

with test_tabs

test "a new player's game has no bear, and the guide explains it and switches it either way" {
  tab = open_tab("/")
  expect tab.count(css(".bear")) == 0 and text_of(tab, ".guide li:last-child").contains("scent")
  tab.click("Brave the bear")
  expect tab.count(css("dialog")) == 0 and text_of(tab, ".bear") == "The bear will be away."
  expect saved_journal(tab) == Journal { seed: 1, has_bear: true }

  tab.reload()
  tab.click("Without the bear")
  expect saved_journal(tab) == Journal { seed: 1 } and tab.count(css(".bear")) == 0
}

test "an old save has no bear, and is only given up for it after asking" {
  old_save =
    `{"seed":1,"turns":[{"moves":[{"swim":1},{"swim":4}]},{"moves":["fish"]},{"moves":["sleep"]}]}`
  tab = open_game()
  store(tab, old_save)
  tab.reload()
  expect text_of(tab, "#day, .mother b") == "Day 2 of 16 | 10" and not tab.screen().contains("bear")
  expect words_of(tab, "Kettle") == "Kettle: 0 steps of ice, 4 fish. She is here."

  press_each(tab, ["How to play", "Brave the bear", "Keep playing"])
  expect stored(tab) == old_save and text_of(tab, "#day") == "Day 2 of 16"
  press_each(tab, ["Brave the bear", "Give up"])
  expect saved_journal(tab) == Journal { seed: 1, has_bear: true }

  press_each(tab, ["Anvil", "How to play", "Without the bear"])
  expect tab.count(role(:button, "Give up")) == 1
}

test "the win switches the bear without asking, and its other buttons keep the choice" {
  has_bear = each(false, true)
  tab = open_game()
  moves = won(2, has_bear: has_bear)
  load(tab, 2, moves, has_bear: has_bear)
  tab.click(if has_bear { "Without the bear" } else { "Brave the bear" })
  expect saved_journal(tab) == Journal { seed: 2, has_bear: not has_bear }

  load(tab, 2, moves, has_bear: has_bear)
  tab.click("Find another fjord")
  expect saved_journal(tab).has_bear == has_bear and (saved_journal(tab).seed <= 10_001) == has_bear
}

test "with the bear, another fjord is always one of its own" {
  tab = open_game()
  press_each(tab, ["How to play", "Brave the bear"])
  var drawn = Set<Int>()
  for _ in 0..5 {
    press_each(tab, ["How to play", "Another fjord"])
    expect saved_journal(tab).has_bear and 1 <= saved_journal(tab).seed <= 10_001
    drawn.add(saved_journal(tab).seed)
  }

  expect drawn.size == 5
}

test "outside the bear's fjords, starting with it draws one of them and says so" {
  tab = open_game()
  load(tab, 10_001, [])
  press_each(tab, ["How to play", "Brave the bear"])
  expect stored(tab) == saved_text(10_001, [], has_bear: true)
  expect news(tab) == "The sea has frozen, and a pup is born in the snow."

  // Only a save that was edited by hand has the bear in another fjord.
  for (has_bear, button) in [(false, "Brave the bear"), (true, "Start over")] {
    load(tab, 10_002, [:sleep], has_bear: has_bear)
    press_each(tab, ["How to play", button, "Give up"])
    expect saved_journal(tab).has_bear and 1 <= saved_journal(tab).seed <= 10_001
    expect news(tab) == "The bear doesn't hunt there, so this is another fjord."
  }
}
