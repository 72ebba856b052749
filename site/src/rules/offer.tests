import ./fjord { Fjord }
import ./helpers { bank, far, near, played }

test "a press on a hole travels there, or tries for it, or does nothing" {
  expect offer(played([]), den) == :here
  expect offer(played([]), far).moves() == [:swim(bank), :swim(far)]
  expect offer(played([:swim(near), :sleep, :sleep, :sleep]), bank) == :shut

  // The pup has 103 m of breath, so they go 51 m out and back, which costs 2 and 1 for the pup.
  attempt = offer(played([:sleep, :take_pup]), bank)
  expect attempt is :attempt(Swim { outcome: :turns_back(51), .. }, 3)
}

test "she swims home to sleep if she has the strength, and otherwise stays out" {
  expect bedtime(played([])) == [:sleep]
  expect bedtime(played([:swim(bank)])) == [:swim(den), :sleep]

  // The way home from Far costs 8. These leave her 8 and 5.
  tiring: List<Move> = [:swim(bank), :swim(den), :swim(near), :swim(bank), :fish, :swim(far)]
  expect played(tiring).strength == 8 and bedtime(played(tiring)).size == 3
  expect bedtime(played([:swim(near), :swim(den)] + tiring)) == [:sleep]
}

test "a hole is lost only on the night that it shuts" {
  game = played([:swim(near), :sleep, :sleep])
  later = played([:swim(near), :sleep, :sleep, :sleep])
  expect holes_lost(game, later) == [bank] and holes_lost(later, later).is_empty()
}

test "an offer costs what it says" (seed: u8, presses: List<(u8, Bool)>) {
  var game = Game(Fjord.from_seed(seed))
  for (pick, takes_pup) in presses {
    if takes_pup { game = game.after([:take_pup]) else game }
    if not game.is_under_way() { return }

    offered = offer(game, Int(pick) % game.sea.holes.size)
    if game.after(offered.moves()) is some(later) {
      expect game.strength - later.strength == offered.cost()
      game = later
    } else if offered != :here {
      expect offered.cost() > game.strength
      game = game.after(bedtime(game)) else panic("bedtime was refused")
    }
  }
}

// Returns the kind of offer, so that the test can tell that it has met them all.
fn check_press(game: Game, hole: Int) -> Str {
  offered = offer(game, hole)
  later = game.after(offered.moves()) else {
    expect offered == :here or offered.cost() > game.strength
    return "refused"
  }

  expect game.strength - later.strength == offered.cost()
  expect later.leader().at == (if offered is :travel(_) { hole } else { game.leader().at })
  match offered {
    :here => "fish"
    :travel(_) => "travel"
    :attempt(_, _) => "attempt"
    :bear_there => {
      expect later == game and game.bear_hole() == hole
      "bear"
    }
    :shut => {
      expect later == game
      if game.leader().knows(hole) { "shut" } else { "shut and strange" }
    }
    :out_of_sight => {
      expect later == game and game.season == :alone and not game.pup.knows(hole)
      "out of sight"
    }
  }
}

test "all through both winters, a press on any hole costs what was offered, and ends there" {
  set_time_limit(2m)
  var kinds = Set<(game.Season, Text)>()
  has_bear = each(false, true)
  for seed in 1..=6 {
    var now = Game(Fjord.from_seed(seed), has_bear: has_bear)
    for move in helpers.won(seed, has_bear: has_bear) {
      if now.is_under_way() {
        for hole in 0..now.sea.holes.size { kinds.add((now.season, check_press(now, hole))) }
      }

      _ = now.play(move)
    }
  }

  expect kinds.size == 2 * (if has_bear { 7 } else { 6 })
}

test "the young seal sees its own holes, and strange ones within half a breath of it" {
  game = helpers.spring(lessons: 16).after([:set_out]) else panic("it didn't set out")
  expect game.pup.breath == 240 and game.pup.known == [den, 1] and grounds_on_map(game) == 1
  expect is_in_sight(game, 2) and is_ground_in_sight(game, 1)
  expect game.after([:swim(2)])?.pup.known == [den, 1, 2]

  untaught = helpers.spring(lessons: 2).after([:set_out]) else panic("it didn't set out")
  expect is_in_sight(untaught, 1) and is_ground_in_sight(untaught, 0)
  expect not is_in_sight(untaught, 2) and not is_ground_in_sight(untaught, 1)
}
