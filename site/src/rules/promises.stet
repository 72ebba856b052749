// The brief's three rules, which `Game.play` is proved to keep for any move in any game. They're
// worded from the outside, by what can be seen before and after the move, and don't depend on how
// the game decides it.
import ./game { Game, Route }
import ./lengths
import ./rulebook
import ./sea { Hole, Sea, den }
import ./seal { Seal, Swim }

// A seal that has moved started from an open hole that it knew, and had the breath to get to
// another open hole.
spec fn moved_safely(sea: Sea, was: Seal, now: Seal) -> Bool {
  now.at == was.at
    or (was.known.has(was.at)
      and sea.is_open(was.at)
      and sea.is_open(now.at)
      and lengths.gap(sea, was.at, now.at) <= was.breath)
}

// A leader only reaches a strange hole if it could have got back, had it found the hole shut.
spec fn explored_safely(sea: Sea, was: Seal, now: Seal) -> Bool {
  was.known.has(now.at) or 2 * lengths.gap(sea, was.at, now.at) <= was.breath
}

pub spec fn nobody_drowns(was: Game, now: Game) -> Bool {
  moved_safely(was.sea, was.mother, now.mother)
    and moved_safely(was.sea, was.pup, now.pup)
    and explored_safely(was.sea, was.leader(), now.leader())
}

// A seal that turns back ends where it began, so `nobody_drowns` can't see its swim. This is about
// the swim that the page acts out, whether or not it arrives.
pub spec fn swim_fits_a_breath(was: Game, swim: Swim, now: Game) -> Bool {
  swam_safely(was.sea, was.leader(), swim, now.leader())
    and if was.is_pup_along { swam_safely(was.sea, was.pup, swim, now.pup) }
}

spec fn swam_safely(sea: Sea, was: Seal, swim: Swim, now: Seal) -> Bool {
  swim.from == was.at
    and was.known.has(swim.from)
    and sea.is_open(swim.from)
    and sea.has_hole(swim.to)
    and lengths.under_ice(sea, swim) <= was.breath
    and now.at == (if swim.outcome == :arrives { swim.to } else { swim.from })
}

// Each winter starts with the fjord's holes as they were made. The seals wake in the den, so that's
// clear, and it's the only one that's attended.
pub spec fn ice_is_new(holes: [Hole], sea: Sea) -> Bool {
  sea.spread == 0 and sea.holes.size == holes.size and every i, hole in sea.holes {
    hole.origin == holes[i].origin
      and hole.ice == (if i == den { 0 } else { holes[i].ice })
      and hole.is_attended == (i == den)
  }
}

// By day, the hole that the leader has come up in is clear and attended. No other hole changes,
// and none is added or moved.
pub spec fn ice_holds_by_day(was: Game, now: Game) -> Bool {
  now.sea.spread == was.sea.spread
    and now.sea.holes.size == was.sea.holes.size
    and every i, hole in was.sea.holes {
      if i == now.leader().at {
        identical(now.sea.holes[i], Hole { ..hole, ice: 0, is_attended: true })
      } else {
        identical(now.sea.holes[i], hole)
      }
    }
}

// Overnight, an unattended hole gains exactly one step until it's shut at 5, and an attended one
// stays clear. On the new day, only the hole that the leader wakes at counts as attended. So one
// that a gale has just opened doesn't, and nor does the den if the pup wakes there alone.
pub spec fn ice_thickens_by_night(was: Game, now: Game) -> Bool {
  (every i, hole in was.sea.holes {
    now.sea.holes[i].ice == (if hole.is_attended { 0 } else { min(hole.ice + 1, 5) })
  }) and every i, hole in now.sea.holes { hole.is_attended == (i == was.leader().at) }
}

// No move of a winter reopens a hole that has shut, or shuts one that wasn't on its last step.
pub spec fn no_hole_surprises(was: Game, now: Game) -> Bool {
  every i, hole in was.sea.holes {
    if hole.ice < 4 { now.sea.is_open(i) } else if hole.ice == 5 { not now.sea.is_open(i) }
  }
}

// The pup learns no hole but the one that it's in, and no route but one that it has just crossed
// beside its mother.
pub spec fn pup_learns_by_visiting(was: Game, now: Game) -> Bool {
  (every hole in now.pup.known { was.pup.known.has(hole) or hole == now.pup.at })
    and (every route in now.routes {
      was.routes.has(route)
        or (route == Route { low: min(was.pup.at, now.pup.at), high: max(was.pup.at, now.pup.at) }
          and was.pup.at != now.pup.at
          and was.mother.at == was.pup.at
          and now.mother.at == now.pup.at)
    })
}

// The pup never loses a hole, a practiced route or any of its breath. Each hole is still the one
// that began in the same place, so its map stays true.
pub spec fn pup_loses_nothing(was: Game, now: Game) -> Bool {
  (every hole in was.pup.known { now.pup.known.has(hole) })
    and (every route in was.routes { now.routes.has(route) })
    and now.pup.breath >= was.pup.breath
    and now.sea.holes.size >= was.sea.holes.size
    and every i, hole in was.sea.holes { now.sea.holes[i].origin == hole.origin }
}

// Each gap that they cross together becomes a route, which is the same one in either direction.
pub spec fn crossing_is_practice(was: Game, now: Game) -> Bool {
  (from, to) = (was.pup.at, now.pup.at)
  if was.season == :nursing and from != to {
    now.routes.has(Route { low: min(from, to), high: max(from, to) })
  }
}

// The young seal starts from the den, with just the breath and the map that it had in spring.
pub spec fn summer_keeps_the_pup(was: Game, now: Game) -> Bool {
  now.pup.at == den
    and now.pup.breath == was.pup.breath
    and now.pup.known == was.pup.known
    and now.routes == was.routes
}

// From spring on the map is the pup's own, so it mustn't give away a hole that the pup has never
// been in, unless its very next swim could come up there.
pub spec fn is_hidden(game: Game, hole: Int) -> Bool {
  game.season != :nursing
    and not game.pup.known.has(hole)
    and not (game.season == :alone and rulebook.arrives(game, game.pup.at, hole))
}
