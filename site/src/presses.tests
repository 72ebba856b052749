// A press on a hole takes the strength that the page said it would, and no other.
import json
import random
import test_tabs { BrowserTab, css, wait }
import ./helpers { after_presses, hole, load, news, open_game, text_of }
import ./rules/fjord { Fjord }
import ./rules/game { Game }
import ./rules/helpers as rules { won }
import ./rules/journal { Journal }

with test_tabs

fn strength(tab: BrowserTab) -> Int {
  text_of(tab, "#strength b").to_int() else panic("the strength isn't a number")
}

test "a press on a crack that shut before she ever saw it does nothing" {
  two_days: List<Text> = ["Kettle", "Fish", "Home to sleep", "Old Claw", "Fish", "Home to sleep"]
  tab = after_presses(two_days + two_days + two_days + two_days)
  saved = tab.stored(:local, "winter")
  tab.hover(hole("Groan"))
  expect news(tab) == "Groan: frozen shut. It won't open again this winter."
  tab.click(hole("Groan"))
  expect news(tab) == "That hole has frozen shut." and strength(tab) == 30
  expect tab.stored(:local, "winter") == saved
}

// The number in "… takes 7 strength", or 0 if the words name none.
fn price_in(prospect: Str) -> Int {
  (_, some(rest)) = prospect.cut_text(" takes ") else return 0
  rest.cut(' ').0.to_int() else panic("the price isn't a number")
}

// The moves stop just after the first swim of a day: a late one in the first winter, when cracks
// have shut, or one in the second.
test "each hole's press takes what its words and its number said" {
  set_time_limit(2m)
  (seed, nights) = each((2, 13), (3, 9), (4, 19))
  all_moves = won(seed)
  var played = 0
  while all_moves[..played].count(move => move == :sleep) < nights { played += 1 }
  while all_moves[played - 1] is not :swim(_) { played += 1 }
  game = Game(Fjord.from_seed(seed)).after(all_moves[..played]) else panic("a move was refused")

  tab = open_game()
  var pressed = 0
  for i, state in game.sea.holes {
    load(tab, seed, all_moves[..played])
    if i == game.leader().at or tab.count(hole(state.name)) == 0 { continue }

    price = price_in(tab.attribute(hole(state.name), "aria-description") else "")
    number = text_of(tab, "[aria-label='{state.name}'] .cost")
    tab.click(hole(state.name))
    expect game.strength - strength(tab) == (if price <= game.strength { price } else { 0 })
    expect number == (if news(tab).contains("came up") { "{price}" } else { "" })
    pressed += 1
  }

  expect pressed >= 3
}

// The figures on the page lag behind, so this goes by the game that's saved.
fn saved_game(tab: BrowserTab) -> Game {
  json.decode<Journal>(tab.stored(:local, "winter") else "").game()
}

test "a press takes what its words said, however far the animation has got" {
  set_time_limit(2m)
  (seed, nights) = each((1, 3), (2, 17))
  all_moves = won(seed)
  var played = 0
  while all_moves[..played].count(move => move == :sleep) < nights { played += 1 }

  tab = open_game(is_animated: true)
  load(tab, seed, all_moves[..played])
  var rng = random.new(seed), hurried = 0
  for _ in 0..20 {
    game = saved_game(tab)
    shown = game.sea.holes.filter(state => tab.count(hole(state.name)) == 1)
    name = rng.choice(shown)?.name else panic("the map is empty")
    if name == game.sea.holes[game.leader().at].name { continue }

    price = price_in(tab.attribute(hole(name), "aria-description") else "")
    hurried += tab.count(css(".markers.busy"))
    tab.press_in(hole(name), "enter")
    expect game.strength - saved_game(tab).strength
      == (if price <= game.strength { price } else { 0 })

    if price > game.strength { load(tab, seed, all_moves[..played]) }
    wait(250ms * rng.below(3))
  }

  expect hurried >= 5
}
