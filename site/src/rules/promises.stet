// The brief's three rules, which `Game.play` is proved to keep for any move in any game. They're
// worded from the outside, by what can be seen before and after the move, and don't depend on how
// the game decides it.
import ./game { Game, Route }
import ./sea { Sea, shut_ice }
import ./seal { Seal }

// A seal that has moved started from an open hole that it knew, and had the breath to get to
// another open hole.
spec fn moved_safely(sea: Sea, was: Seal, now: Seal) -> Bool {
  now.at == was.at
    or (was.known.has(was.at)
      and sea.is_open(was.at)
      and sea.is_open(now.at)
      and sea.gap(was.at, now.at) <= was.breath)
}

// A leader only reaches a strange hole if it could have got back, had it found the hole shut.
spec fn explored_safely(sea: Sea, was: Seal, now: Seal) -> Bool {
  was.known.has(now.at) or 2 * sea.gap(was.at, now.at) <= was.breath
}

pub spec fn nobody_drowns(was: Game, now: Game) -> Bool {
  moved_safely(was.sea, was.mother, now.mother)
    and moved_safely(was.sea, was.pup, now.pup)
    and explored_safely(was.sea, was.leader(), now.leader())
}

// By day, the only hole that changes is the one that the leader has come up in, and it gains no
// ice.
pub spec fn ice_holds_by_day(was: Game, now: Game) -> Bool {
  every i, hole in was.sea.holes {
    if i == now.leader().at {
      now.sea.holes[i].ice <= hole.ice
    } else {
      identical(now.sea.holes[i], hole)
    }
  }
}

// Overnight, an unattended hole gains exactly one step until it's shut, and no other hole gains
// any. On the new day, only the hole that the leader wakes at counts as attended.
pub spec fn ice_thickens_by_night(was: Game, now: Game) -> Bool {
  every i, hole in was.sea.holes {
    (if hole.is_attended {
      now.sea.holes[i].ice <= hole.ice
    } else {
      now.sea.holes[i].ice == min(hole.ice + 1, shut_ice)
    }) and now.sea.holes[i].is_attended == (i == was.leader().at)
  }
}

// The pup learns no hole but the one that it's in, and no route but one that it has just crossed
// beside its mother. It never forgets a hole.
pub spec fn pup_learns_by_visiting(was: Game, now: Game) -> Bool {
  (every hole in now.pup.known { was.pup.known.has(hole) or hole == now.pup.at })
    and (every hole in was.pup.known { now.pup.known.has(hole) })
    and (every route in now.routes {
      was.routes.has(route)
        or (route == Route.between(was.pup.at, now.pup.at)
          and was.mother.at == was.pup.at
          and now.mother.at == now.pup.at)
    })
}
