// The map shows the holes that the rules say can be seen, as far apart as the rules say they are.
import test_tabs { BrowserTab, css }
import ./helpers { hole, load, news, open_game }
import ./rules/fjord { Fjord }
import ./rules/game { Game }
import ./rules/helpers as rules { to_first_winter, to_spring, won }
import ./rules/sea { den }

with test_tabs

// `visited` comes from following the pup, and not from what the game says that it knows.
fn expect_its_map(tab: BrowserTab, game: Game, visited: Set<Int>) -> Int {
  labels = tab.texts(css(".marker .name"))
  var glimpsed = 0
  for i, state in game.sea.holes {
    is_glimpsed = game.season == :alone
      and not visited.has(i)
      and state.is_open()
      and 2 * game.sea.gap(game.pup.at, i) <= game.pup.breath
    shown = labels.filter(label => label.starts_with(state.name))
    expect shown.size == (if visited.has(i) or is_glimpsed { 1 } else { 0 })
    expect shown.any(label => label.contains("?")) == is_glimpsed
    if is_glimpsed { glimpsed += 1 }
  }

  glimpsed
}

test "from spring on, the map has the holes that the pup has been in, and a ? on any other" {
  set_time_limit(2m)
  seed = each(1, 2)
  tab = open_game()
  moves = won(seed)
  var game = Game(Fjord.from_seed(seed)), visited = Set.of([den]), glimpsed = 0
  for i, move in moves {
    _ = game.play(move)
    visited.add(game.pup.at)
    if game.season == :nursing or move == :fish { continue }

    load(tab, seed, moves[..i + 1])
    glimpsed += expect_its_map(tab, game, visited)
  }

  expect glimpsed > 0 and visited.size < game.sea.holes.size
}

// On its first morning in fjord 1, the young seal has never been in Thunder, which is near Anvil,
// or in Groan, which is near Moonwell.
test "a hole that the young seal has never been in shows only while it's close by" {
  tab = open_game()
  load(tab, 1, to_first_winter(won(1)))
  tab.click(hole("Anvil"))
  expect tab.count(hole("Thunder")) == 1 and tab.count(hole("Groan")) == 0
  tab.click(hole("Moonwell"))
  expect tab.count(hole("Thunder")) == 0 and tab.count(hole("Groan")) == 1
}

test "the caption stops describing a hole that has left the map" {
  tab = open_game()
  tab.focus(hole("Kettle"))
  expect news(tab).starts_with("Kettle")
  load(tab, 1, to_first_winter(won(1)))
  expect tab.count(hole("Kettle")) == 0 and news(tab) == ""
}

test "after the gales, the holes are drawn as far apart as the swims between them are long" {
  tab = open_game()
  (width, height) = each((1280, 800), (600, 1000))
  tab.resize(width, height)
  spring = to_spring(won(3))
  last_evening = spring[..spring.size - 1]
  load(tab, 3, last_evening)
  game = Game(Fjord.from_seed(3)).after(last_evening) else panic("a move was refused")
  expect game.sea.spread == 27

  // A hole's button is 72 m across, and a gap is less than 3 m short for its rounding.
  boxes = tab.bounding_boxes(css(".marker"))
  expect boxes.size == 17
  for i, a in boxes {
    for j, b in boxes[..i] {
      meters = (a.x - b.x).hypot(a.y - b.y) * 72.0 / a.width
      expect -0.5 < meters - F64(game.sea.gap(i, j)) < 3.0
    }
  }
}
