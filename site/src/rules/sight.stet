// What the map shows of the fjord, and how many of its grounds the pup knows.
import ./game { Game }
import ./lengths
import ./promises

// The mother can hear every crack in the fjord. The young seal has only its map, and the glimmer of
// any open hole that's near enough to try for from where it is.
pub fn is_in_sight(game: Game, hole: Int) -> Bool {
  claim result == can_see(game, hole)
  claim if promises.is_hidden(game, hole) { not result }

  if game.season == :nursing or game.pup.knows(hole) { return true }
  game.season == :alone
    and game.sea.is_open(hole)
    and game.pup.plan_swim(game.sea, game.pup.at, hole, game.breath()).arrives()
}

// In spring the map shows only the holes that the pup has been in. In its own winter it adds those
// that are open, and within half a breath of the one that it's in.
pub spec fn can_see(game: Game, hole: Int) -> Bool {
  match game.season {
    :nursing => true
    :spring => game.pup.known.has(hole)
    :alone => game.pup.known.has(hole)
      or (game.sea.is_open(hole)
        and 2 * lengths.gap(game.sea, game.pup.at, hole) <= game.pup.breath)
  }
}

// The young seal only knows of a ground that lies under a hole that it can see.
pub fn is_ground_in_sight(game: Game, ground: Int) -> Bool {
  claim result
    == (game.season == :nursing or any hole in 0..game.sea.holes.size {
      lengths.ground_under(game.sea, hole) == ground and can_see(game, hole)
    })

  for hole in 0..game.sea.holes.size {
    if game.sea.ground_under(hole) == ground and is_in_sight(game, hole) { return true }
  }

  game.season == :nursing
}

// How many fishing grounds lie under a hole that the pup knows. Until it sets out, that goes by
// where the holes will be next winter, since one may have drifted over a ground only lately.
pub fn grounds_on_map(game: Game) -> Int {
  // The player judges by this count whether the pup is ready, so the summer mustn't change it.
  claim if game.season == :alone { result == grounds_known(game) }
  claim if game.after([:set_out]) is some(winter) { result == grounds_known(winter) }

  ice = if game.season == :alone { game.sea } else { game.fjord.next_ice() }
  Set.of(game.pup.known.filter_map(hole => ice.ground_under(hole))).size
}

spec fn grounds_known(game: Game) -> Int {
  Set.of(game.pup.known.filter_map(hole => lengths.ground_under(game.sea, hole))).size
}
