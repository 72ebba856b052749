// A press on a hole takes the strength that the page said it would, and no other.
import random { Rng }
import test_tabs { BrowserTab, css, role, wait }
import ./helpers {
  after_presses, hole, load, news, open_game, saved_game, stored, text_of, words_of,
}
import ./rules/fjord { Fjord }
import ./rules/game { Game, Move }
import ./rules/helpers as rules { holes_to_try, won }
import ./rules/sight

with test_tabs

fn strength(tab: BrowserTab) -> Int {
  text_of(tab, "#strength b").to_int() else panic("the strength isn't a number")
}

test "a press on a crack that shut before she ever saw it does nothing" {
  two_days: List<Text> = ["Kettle", "Fish", "Home to sleep", "Old Claw", "Fish", "Home to sleep"]
  tab = after_presses(two_days + two_days + two_days + two_days)
  saved = stored(tab)
  tab.hover(hole("Groan"))
  expect news(tab) == "Groan: frozen shut. It won't open again this winter."
  tab.click(hole("Groan"))
  expect news(tab) == "That hole has frozen shut." and strength(tab) == 30
  expect stored(tab) == saved
}

// The number in "… takes 7 strength", or 0 if the words name none.
fn price_in(prospect: Str) -> Int {
  (_, some(rest)) = prospect.cut_text(" takes ") else return 0
  rest.cut(' ').0.to_int() else panic("the price isn't a number")
}

// The moves stop just after the first swim of a day: a late one in the first winter, when cracks
// have shut, or one in the second.
test "each hole's press takes what its words and its number said" {
  set_time_limit(2m)
  (seed, nights) = each((2, 13), (3, 9), (4, 19))
  all_moves = won(seed)
  var played = 0
  while all_moves[..played].count(move => move == :sleep) < nights { played += 1 }
  while all_moves[played - 1] is not :swim(_) { played += 1 }
  game = Game(Fjord.from_seed(seed)).after(all_moves[..played]) else panic("a move was refused")

  tab = open_game()
  var pressed = 0
  for i, state in game.sea.holes {
    load(tab, seed, all_moves[..played])
    if i == game.leader().at or tab.count(hole(state.name)) == 0 { continue }

    price = price_in(words_of(tab, state.name))
    number = text_of(tab, "[aria-label='{state.name}'] .cost")
    tab.click(hole(state.name))
    if holes_to_try(game).has(i) { tab.click(hole(state.name)) }
    expect game.strength - strength(tab) == (if price <= game.strength { price } else { 0 })
    expect number == (if news(tab).contains("came up") { "{price}" } else { "" })
    pressed += 1
  }

  expect pressed >= 3
}

test "a press takes what its words said, however far the animation has got" {
  set_time_limit(2m)
  (seed, nights) = each((1, 3), (2, 17))
  all_moves = won(seed)
  var played = 0
  while all_moves[..played].count(move => move == :sleep) < nights { played += 1 }

  tab = open_game(is_animated: true)
  load(tab, seed, all_moves[..played])
  var rng = random.new(seed), hurried = 0
  for _ in 0..20 {
    game = saved_game(tab)
    shown = game.sea.holes.filter(state => tab.count(hole(state.name)) == 1)
    name = rng.choice(shown)?.name else panic("the map is empty")
    if name == game.sea.holes[game.leader().at].name { continue }

    price = price_in(words_of(tab, name))
    hurried += tab.count(css(".markers.busy"))
    tab.press_in(hole(name), "enter")
    if holes_to_try(game).any(i => game.sea.holes[i].name == name) { tab.press("enter") }
    expect game.strength - saved_game(tab).strength
      == (if price <= game.strength { price } else { 0 })

    if price > game.strength { load(tab, seed, all_moves[..played]) }
    wait(250ms * rng.below(3))
  }

  expect hurried >= 5
}

// The first moves of a game that's won, up to where some holes are too far.
fn to_far_holes(seed: Int, is_alone: Bool) -> List<Move> {
  all_moves = won(seed)
  var game = Game(Fjord.from_seed(seed))
  for count, move in all_moves {
    is_ready = if is_alone { game.season == :alone } else { game.is_pup_along }
    if is_ready and game.strength >= 12 and holes_to_try(game).size > 0 {
      return all_moves[..count]
    }

    _ = game.play(move) catch _ { panic("a move was refused") }
  }

  panic("no hole was ever too far")
}

// Presses a hole in one of the four ways, and checks what that spent against what was shown before.
// `priced` is the hole whose try the last press gave a price for. Returns whether they turned back.
fn check_press(tab: BrowserTab, to: Int, edit priced: Int?, edit rng: Rng) -> Bool {
  (was, saved) = (saved_game(tab), stored(tab))
  name = was.sea.holes[to].name
  shown = text_of(tab, "[aria-label='{name}'] :is(.cost, .try)")
  match rng.below(4) {
    0 => tab.click(hole(name))
    1 => tab.double_click(hole(name))
    2 => {
      // A mouse that was left on another hole would bring that one's words back to the caption.
      tab.hover(css("h1"))
      tab.tap(hole(name))
    }
    else => tab.press_in(hole(name), "enter")
  }

  now = saved_game(tab)
  spent = was.strength - now.strength
  has_turned_back = spent > 0 and now.leader().at != to
  expect has_turned_back == (priced == to)
  if spent > 0 and to != was.leader().at { expect shown == "{spent}" }

  priced = if holes_to_try(was).has(to) and not has_turned_back { some(to) } else { none }
  if priced is not none {
    expect stored(tab) == saved
    expect text_of(tab, "[aria-label='{name}'] .try") == "{price_in(news(tab))}"
  }

  has_turned_back
}

// Each of these comes between two presses on a hole.
type Interruption = key | button | guide | bare_ice | reload | other_tab

fn interrupt(tab: BrowserTab, how: Interruption, seed: Int, start: [Move], edit rng: Rng) {
  match how {
    :key => tab.press(["f", "p", "s", "u"][rng.below(4)])
    :button => tab.click(css(["#fish", "#bedtime", "#undo"][rng.below(3)]))
    :guide => {
      tab.click(role(:button, "How to play"))
      tab.press("escape")
    }
    :bare_ice => {
      tab.point_at(css(".board"), 3.0, 3.0)
      tab.click(css(".board"))
    }
    :reload => tab.reload()
    :other_tab => {
      load(tab, seed, start + [:sleep])
      load(tab, seed, start)
    }
  }
}

test "no swim turns back unless the press before it gave its price, and each spends what it showed" {
  set_time_limit(3m)
  (seed, is_alone) = each((1, false), (6, true))
  start = to_far_holes(seed, is_alone)
  tab = open_game()
  load(tab, seed, start)
  var rng = random.new(seed), priced: Int? = none, tries = 0, canceled = 0
  for _ in 0..70 {
    game = saved_game(tab)
    in_sight =
      List.filled_by(game.sea.holes.size, i => Int(i)).filter(i => sight.is_in_sight(game, i))
    if holes_to_try(game).is_empty() {
      load(tab, seed, start)
      priced = none
    } else if priced is some(to) and rng.chance(0.4) {
      interrupt(tab, Interruption.all[canceled % Interruption.all.size], seed, start, edit rng)
      (priced, canceled) = (none, canceled + 1)
      if holes_to_try(saved_game(tab)).has(to) { _ = check_press(tab, to, edit priced, edit rng) }
    } else {
      drawn = if rng.chance(0.2) { rng.choice(in_sight) } else { priced }
      to = drawn else rng.choice(holes_to_try(game)) else panic("no hole is too far")
      if check_press(tab, to, edit priced, edit rng) { tries += 1 }
    }

    // The page offers a try just when the next press would make one.
    expect tab.count(css(".try")) == (if priced is none { 0 } else { 1 })
    expect news(tab).contains("again to try") == (priced is not none)
  }

  expect tries >= 5 and canceled >= Interruption.all.size
}
