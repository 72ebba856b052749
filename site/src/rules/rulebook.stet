// The rules of the winters and of the bear in README.md, which `Game.play` is proved to follow. The
// numbers are written out, and not taken from the game's constants, so that a slip in one of those
// is caught.
import ./bear { Bear }
import ./game { Ending, Game, Move, Route }
import ./lengths
import ./sea { den }
import ./seal { Seal }

spec fn leader(game: Game) -> Seal {
  if game.season == :alone { game.pup } else { game.mother }
}

spec fn leader_fat(game: Game) -> Int {
  if game.season == :alone { game.pup_fat } else { game.mother_fat }
}

spec fn is_open(game: Game, hole: Int) -> Bool {
  game.sea.has_hole(hole) and game.sea.holes[hole].ice < 5
}

spec fn shortest_breath(game: Game) -> Int {
  if game.is_pup_along { min(game.mother.breath, game.pup.breath) } else { leader(game).breath }
}

pub spec fn breath_after(game: Game, swims: Int) -> Int {
  if not game.is_pup_along { return leader(game).breath }
  min(game.mother.breath, lungs_grown(game, 4 * swims))
}

// A hole that the leader knows has to be within a breath, and a strange one within half of one.
// The bear's is never in reach.
pub spec fn is_within(game: Game, from: Int, to: Int, breath: Int) -> Bool {
  if not game.sea.has_hole(from) or not is_open(game, to) or game.bear?.at == to { return false }
  gap = lengths.gap(game.sea, from, to)
  (if leader(game).known.has(to) { gap } else { 2 * gap }) <= breath
}

pub spec fn arrives(game: Game, from: Int, to: Int) -> Bool {
  is_within(game, from, to, shortest_breath(game))
}

spec fn swim_cost(game: Game, from: Int, to: Int) -> Int {
  if arrives(game, from, to) { return arrival_cost(game, from, to) }
  out = min(lengths.gap(game.sea, from, to), shortest_breath(game) / 2)
  (2 * out).ceil_div(60) + (if game.is_pup_along { 1 } else { 0 })
}

pub spec fn arrival_cost(game: Game, from: Int, to: Int) -> Int {
  is_practiced = game.routes.has(Route { low: min(from, to), high: max(from, to) })
  full = lengths.gap(game.sea, from, to).ceil_div(60)
  (if game.season == :alone and is_practiced { full.ceil_div(2) } else { full })
    + (if game.is_pup_along { 1 } else { 0 })
    + game.sea.holes[to].ice
}

// Which moves are accepted. A game that refused everything would keep all of the promises.
pub spec fn allows(game: Game, move: Move) -> Bool {
  at = leader(game).at
  if game.season == :spring or game.ending is not none {
    return game.season == :spring and move == :set_out
  }

  match move {
    :swim(to) => game.sea.has_hole(to)
      and to != at
      and game.bear?.at != to
      and (is_open(game, to) or not leader(game).known.has(to))
      and swim_cost(game, at, to) <= game.strength
    :fish => lengths.ground_under(game.sea, at) is some(ground)
      and game.sea.grounds[ground].fish > 0
      and leader_fat(game) < 12
      and game.strength >= 3
    :take_pup => game.season == :nursing and at == den and not game.is_pup_along and game.day >= 2
    :leave_pup => at == den and game.is_pup_along
    :sleep => true
    :set_out => false
  }
}

pub spec fn is_first_morning(game: Game) -> Bool {
  (game.season == :nursing and game.day == 1 and game.strength == 30 and game.ending is none)
    and (game.mother.at == den and game.mother.breath == 240 and game.mother_fat == 9)
    and (game.pup.at == den and game.pup.breath == 100 and game.pup_fat == 4)
    and not (game.is_pup_along or game.has_pup_swum)
    and game.sea.grounds == game.fjord.grounds
    and (if game.bear is some(bear) { is_unscented(bear) })
    and every hole: Int { game.mother.known.has(hole) == game.sea.has_hole(hole) }
}

// What an accepted move does, apart from what promises.stet says of the ice and the pup's map.
pub spec fn follows(was: Game, move: Move, now: Game) -> Bool {
  now.mother.breath == was.mother.breath and match move {
    :swim(to) => swam(was, to, now) and ate_nothing(was, now) and is_same_day(was, now)
    :fish => fished(was, now) and stayed_put(was, now) and is_same_day(was, now)
    :take_pup => called_pup(was, true, now)
    :leave_pup => called_pup(was, false, now)
    :sleep => slept(was, now) and fed(was, now) and turned_calendar(was, now)
    :set_out => set_out(was, now)
  }
}

spec fn is_same_day(was: Game, now: Game) -> Bool {
  now.season == was.season and now.day == was.day
}

spec fn ate_nothing(was: Game, now: Game) -> Bool {
  now.mother_fat == was.mother_fat
    and now.pup_fat == was.pup_fat
    and now.sea.grounds == was.sea.grounds
}

spec fn stayed_put(was: Game, now: Game) -> Bool {
  now.mother == was.mother and now.pup == was.pup and now.has_pup_swum == was.has_pup_swum
}

pub spec fn lungs_grown(game: Game, meters: Int) -> Int { min(game.pup.breath + meters, 240) }

spec fn swam(was: Game, to: Int, now: Game) -> Bool {
  from = leader(was).at
  leader(now).at == (if arrives(was, from, to) { to } else { from })
    and now.strength == was.strength - swim_cost(was, from, to)
    and now.pup.breath == lungs_grown(was, if was.is_pup_along { 4 } else { 0 })
    and now.is_pup_along == was.is_pup_along
    and now.has_pup_swum == (was.has_pup_swum or was.is_pup_along)
}

// The leader eats until it's full or the ground is empty, and each fish is one fat.
spec fn fished(was: Game, now: Game) -> Bool {
  under = lengths.ground_under(was.sea, leader(was).at) else return false
  eaten = min(was.sea.grounds[under].fish, 12 - leader_fat(was))
  now.strength == was.strength - 3
    and now.is_pup_along == was.is_pup_along
    and leader_fat(now) == leader_fat(was) + eaten
    and now.mother_fat + now.pup_fat == was.mother_fat + was.pup_fat + eaten
    and every i, ground in was.sea.grounds {
      now.sea.grounds[i].fish == ground.fish - (if i == under { eaten } else { 0 })
    }
}

spec fn called_pup(was: Game, is_along: Bool, now: Game) -> Bool {
  now.is_pup_along == is_along
    and now.strength == was.strength
    and stayed_put(was, now)
    and ate_nothing(was, now)
    and is_same_day(was, now)
}

pub spec fn is_gale(game: Game) -> Bool { game.season == :nursing and game.day is 4 | 8 | 12 }

spec fn slept(was: Game, now: Game) -> Bool {
  is_alone = was.season == :alone
  has_closed_crack = was.sea.holes.size < was.fjord.holes.size + was.fjord.cracks.size
  now.strength == (if is_alone { 20 } else { 30 })
    and now.sea.spread == was.sea.spread + (if is_alone { 3 } else if is_gale(was) { 5 } else { 1 })
    and now.sea.holes.size
      == was.sea.holes.size + (if is_gale(was) and has_closed_crack { 1 } else { 0 })
    and (every i in was.sea.holes.size..now.sea.holes.size {
      now.sea.holes[i].ice == (was.fjord.holes + was.fjord.cracks)[i].ice
    })
    and now.mother.at == was.mother.at
    and now.pup.at == was.pup.at
    and now.pup.breath == lungs_grown(was, if is_alone { 0 } else { 3 })
    and now.is_pup_along == (was.is_pup_along and was.mother.at != den)
    and not now.has_pup_swum
    and every i, ground in was.sea.grounds { now.sea.grounds[i].fish == min(ground.fish + 1, 8) }
}

// The pup's fat after a night with no milk.
pub spec fn unfed_pup_fat(game: Game) -> Int {
  burn = 1 + (if game.has_pup_swum { 1 } else { 0 }) + (if game.pup.at == den { 0 } else { 1 })
  max(game.pup_fat - burn, 0)
}

spec fn fed(was: Game, now: Game) -> Bool {
  if was.season == :alone { return now.pup_fat == max(was.pup_fat - 4, 0) }

  (mother, pup) = (max(was.mother_fat - 2, 0), unfed_pup_fat(was))
  milk = if was.mother.at == was.pup.at { max(min(min(3, mother - 3), 12 - pup), 0) } else { 0 }
  now.mother_fat == mother - milk and now.pup_fat == pup + milk
}

// How the game is lost, going by what a player can see on the morning after a night.
pub spec fn loss(morning: Game) -> Ending? {
  is_caught = morning.bear?.at == leader(morning).at
  if morning.season == :alone {
    if morning.pup_fat == 0 { return :young_starved }
    return if is_caught { :young_caught } else { none }
  }

  if morning.mother_fat == 0 { return :mother_starved }
  if morning.pup_fat == 0 { return :pup_starved }
  if not is_open(morning, morning.pup.at) { return :den_frozen }
  if is_caught { :mother_caught } else { none }
}

spec fn turned_calendar(was: Game, now: Game) -> Bool {
  if loss(now) is not none { return now.ending == loss(now) and is_same_day(was, now) }
  match (was.season, was.day) {
    (:nursing, 16) => now.ending is none and now.season == :spring
    (:alone, 8) => now.ending == :survived and is_same_day(was, now)
    else => now.ending is none and now.season == was.season and now.day == was.day + 1
  }
}

spec fn set_out(was: Game, now: Game) -> Bool {
  (now.season == :alone and now.day == 1 and now.strength == 20)
    and now.pup_fat == min(was.pup_fat + 4, 12)
    and now.sea.grounds == was.fjord.grounds
}

// No seal sets out for the hole where the bear lies, and none is in it after any move of the day,
// whether it arrived or turned back.
pub spec fn keeps_clear_of_the_bear(was: Game, move: Move, now: Game) -> Bool {
  hole = was.bear?.at else return true
  move != :swim(hole) and now.pup.at != hole and (now.season == :alone or now.mother.at != hole)
}

// What an accepted move does to the bear and the scent.
pub spec fn bear_follows(was: Game, move: Move, now: Game) -> Bool {
  before = was.bear else return now.bear is none
  after = now.bear else return false
  match move {
    :swim(_) | :fish => came_up(before, leader(now).at, if was.is_pup_along { 2 } else { 1 }, after)
    :take_pup | :leave_pup => after == before
    :sleep => hunted(was, before, now, after)
    :set_out => is_unscented(after)
  }
}

// The bear is away, and no hole has scent.
pub spec fn is_unscented(bear: Bear) -> Bool {
  bear.at is none and every scent in bear.scents { scent.amount == 0 }
}

// The hole gains its scent and becomes the latest, unless it's the den. The bear stays put.
spec fn came_up(before: Bear, at: Int, gain: Int, after: Bear) -> Bool {
  if at == den { return after == before }
  after.at == before.at
    and after.scents[at].amount == before.scents[at].amount + gain
    and every hole, scent in before.scents {
      hole == at or (after.scents[hole] == scent and scent.last_visit < after.scents[at].last_visit)
    }
}

// The scent that the bear finds at a hole, once the ice has thickened and any gale has blown.
spec fn scent_found(was: Game, before: Bear, now: Game, hole: Int) -> Int {
  if is_gale(was) or not is_open(now, hole) { 0 } else { before.scents[hole].amount }
}

// Whether a hole has some scent, and each of the others has less or was come up in earlier.
spec fn draws_bear(was: Game, before: Bear, now: Game, hole: Int) -> Bool {
  most = scent_found(was, before, now, hole)
  most > 0 and every other, scent in before.scents {
    found = scent_found(was, before, now, other)
    other == hole
      or found < most
      or (found == most and scent.last_visit < before.scents[hole].last_visit)
  }
}

spec fn hunted(was: Game, before: Bear, now: Game, after: Bear) -> Bool {
  // Spring only comes if the bear didn't go to her on the last night.
  if now.season == :spring {
    return is_unscented(after) and not draws_bear(was, before, now, was.mother.at)
  }

  (if after.at is some(hole) { draws_bear(was, before, now, hole) })
    and every hole, scent in before.scents {
      found = scent_found(was, before, now, hole)
      (found == 0 or after.at is not none)
        and after.scents[hole].amount == max(found - 1, 0)
        and after.scents[hole].last_visit == scent.last_visit
    }
}
