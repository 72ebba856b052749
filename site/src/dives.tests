// The advice asks for a dive only if the day can still end safely after it.
import random { Rng }
import test_tabs { css }
import ./helpers { after_presses, figures, load, open_game, press_each, text_of }
import ./rules/bedtime { bedtime }
import ./rules/game { Ending, Game, Move, Season }
import ./rules/helpers as rules { wander }
import ./rules/offer

with test_tabs

const asks_for_dive = "There are fish below. Press this hole again to dive."

test "the advice warns of a dive that would leave her too tired to get home to the pup" {
  tab = after_presses(["Old Claw", "Sleep here", "Sleep here", "Sleep here", "Fish", "Thimble"])
  expect figures(tab) == "Day 4 of 16 | 8 | 11 | 1"
  expect text_of(tab, "#advice.urgent")
    == "After a dive the pup would starve. Ending the day then would lose the game."

  press_each(tab, ["Home to sleep"])
  expect figures(tab) == "Day 5 of 16 | 30 | 6 | 3"
  press_each(tab, ["Undo", "Thimble"])
  expect figures(tab) == "Day 4 of 16 | 5 | 12 | 1"
}

test "the advice warns of a dive that would bring the bear" {
  tab = open_game()
  load(tab, 1, [], has_bear: true)
  press_each(tab, ["Sleep in the den", "Raven", "Kettle"])
  expect figures(tab) == "Day 2 of 16 | 6 | 4 | 6"
    and text_of(tab, ".bed button:not(.fatal)") == "Sleep here"
  expect text_of(tab, "#advice.urgent")
    == "After a dive the bear would catch her if she slept here. Ending the day then would lose the game."
}

test "the advice still asks for a dive that's safe" {
  tab = after_presses(["Kettle"])
  expect text_of(tab, "#advice") == asks_for_dive and tab.count(css(".urgent")) == 0
}

// The season, what the usual end of the day would bring before a dive and after it, and whether
// there'd still be a way home.
data Kind { season: Season, before: Ending?, after: Ending?, has_way_home: Bool }

// Days are long, and a swim to fish has no dive at its end, so the seal is often tired before one.
fn tiring_press(game: Game, edit rng: Rng) -> List<Move> {
  match rng.below(12) {
    0 => [:sleep]
    1..=3 => [:fish]
    else => offer.offer(game, rng.below(game.sea.holes.size)).moves()
  }
}

// The moves up to one dive of each kind.
fn dives_of_each_kind(seed: Int, has_bear: Bool) -> Map<Kind, List<Move>> {
  var found = Map<Kind, List<Move>>()
  wander(seed, has_bear, 80, tiring_press, (game, moves) => {
    fed = game.after([:fish]) else return
    kind = Kind {
      season: game.season,
      before: game.after(bedtime(game))?.ending,
      after: fed.after(bedtime(fed))?.ending,
      has_way_home: bedtime(fed).size > 1,
    }

    _ = found.get_or_insert(kind, moves)
  })

  found
}

// What the advice has to say of a loss that a button warns of in these words.
table foretold(warning: Str) -> Str {
  "The pup will starve."     => "the pup would starve"
  "The den's hole will shut, with the pup inside." => "the den's hole would shut"
  "The bear will catch her." => "the bear would catch her if she slept here"
  "The bear will catch it."  => "the bear would catch it if it slept here"
  else                       => "a loss that no dive can bring"
}

test "before any dive, the advice agrees with the warning signs on the buttons after it" {
  set_time_limit(3m)
  tab = open_game()
  var warnings = Set<Text>(), asked = 0, tonight = 0
  for (seed, has_bear) in [(8, false), (2, true), (3, true)] {
    for _, moves in dives_of_each_kind(seed, has_bear) {
      load(tab, seed, moves, has_bear: has_bear)
      (said, is_urgent) = (text_of(tab, "#advice"), tab.count(css(".urgent")) == 1)
      was_fatal = tab.count(css("#bedtime.fatal")) == 1
      tab.press("f")
      if was_fatal {
        expect is_urgent and said.contains("tonight")
        tonight += 1
      } else if tab.count(css(".bed button:not(.fatal)")) > 0 {
        expect said == asks_for_dive and not is_urgent
        asked += 1
      } else {
        warning = tab.attribute(css("#bedtime"), "aria-description") else ""
        expect said.starts_with("After a dive {foretold(warning)}") and is_urgent
        warnings.add(warning)
      }
    }
  }

  expect warnings.size == 4 and asked >= 6 and tonight >= 6
}
