import ./bedtime { bedtime }
import ./fjord { Fjord }
import ./helpers { bank, far, near, played }
import ./sea { den }

test "a press on a hole travels there, or tries for it, or does nothing" {
  expect offer(played([]), den) == :here
  expect offer(played([]), far).moves() == [:swim(bank), :swim(far)]
  expect offer(played([:swim(near), :sleep, :sleep, :sleep]), bank) == :shut

  // The pup has 103 m of breath, so they go 51 m out and back, which costs 2 and 1 for the pup.
  attempt = offer(played([:sleep, :take_pup]), bank)
  expect attempt is :attempt(Swim { outcome: :turns_back(51), .. }, 3)
}

test "an offer costs what it says" (seed: u8, presses: List<(u8, Bool)>) {
  var game = Game(Fjord.from_seed(seed))
  for (pick, takes_pup) in presses {
    if takes_pup { game = game.after([:take_pup]) else game }
    if not game.is_under_way() { return }

    offered = offer(game, Int(pick) % game.sea.holes.size)
    if game.after(offered.moves()) is some(later) {
      expect game.strength - later.strength == offered.cost()
      game = later
    } else if offered != :here {
      expect offered.cost() > game.strength
      game = game.after(bedtime(game)) else panic("bedtime was refused")
    }
  }
}

// Returns the kind of offer, so that the test can tell that it has met them all.
fn check_press(game: Game, hole: Int) -> Str {
  offered = offer(game, hole)
  later = game.after(offered.moves()) else {
    expect offered == :here or offered.cost() > game.strength
    return "refused"
  }

  expect game.strength - later.strength == offered.cost()
  expect later.leader().at == (if offered is :travel(_) { hole } else { game.leader().at })
  match offered {
    :here => "fish"
    :travel(_) => "travel"
    :attempt(_, _) => "attempt"
    :bear_there => {
      expect later == game and game.bear_hole() == hole
      "bear"
    }
    :shut => {
      expect later == game
      if game.leader().knows(hole) { "shut" } else { "shut and strange" }
    }
    :out_of_sight => {
      expect later == game and game.season == :alone and not game.pup.knows(hole)
      "out of sight"
    }
  }
}

test "all through both winters, a press on any hole costs what was offered, and ends there" {
  set_time_limit(2m)
  var kinds = Set<(game.Season, Text)>()
  has_bear = each(false, true)
  for seed in 1..=6 {
    var now = Game(Fjord.from_seed(seed), has_bear: has_bear)
    for move in helpers.won(seed, has_bear: has_bear) {
      if now.is_under_way() {
        for hole in 0..now.sea.holes.size { kinds.add((now.season, check_press(now, hole))) }
      }

      _ = now.play(move)
    }
  }

  expect kinds.size == 2 * (if has_bear { 7 } else { 6 })
}
