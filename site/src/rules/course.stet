// Finds the cheapest way to a hole, by way of others.
import ./game { Game, Move, after_each }
import ./lengths
import ./promises
import ./rulebook
import ./sea { Count }
import ./sequences

// Some swims, one after another, and the strength that they take with the scraping.
pub data Course { holes: List<Int>, cost: Int }

pub fn Course.moves(self) -> List<Move> { @holes.map(hole => Move.swim(hole)) }

// The cheapest course on which no swim turns back, however much strength is left. It only passes
// through holes that the leader knows, though it may end at a new one. Each swim may use the breath
// that the pup has gained by then, but each hole is reached by its own cheapest course, so none
// makes a detour just to grow. It keeps clear of the bear's hole.
pub fn cheapest(game: Game, to: Int) -> Course? {
  claim if result is some(found) {
    price(game, found.holes) == found.cost and last_stop(game, found.holes) == to
  }

  // If there's no course, then a swim straight for the hole would turn back.
  spec start = game.leader().at
  claim if result is none { not rulebook.arrives(game, start, to) }

  var best: List<Course?> = List.filled(game.sea.holes.size, none)
  var settled = Set<Int>()
  best[game.leader().at] = Course { holes: [], cost: 0 }

  while nearest(best, settled) is some((from, course)) {
    invariant best.size == game.sea.holes.size and are_courses(game, best, settled)
    invariant best[start] is not none and not settled.has(to)

    // The start is settled first, and from then on `to` has a course if one swim gets there.
    invariant settled.has(start) or every hole, entry in best { entry is none or hole == start }
    invariant if settled.has(start) and rulebook.arrives(game, start, to) { best[to] is not none }

    if from == to { return course }
    spec was_started = settled.has(start)
    settled.add(from)
    if not game.leader().knows(from) { continue }

    for next in 0..best.size {
      invariant best.size == game.sea.holes.size and are_courses(game, best, settled)

      invariant if (was_started or to < next) and rulebook.arrives(game, start, to) {
        best[to] is not none
      }

      if settled.has(next) { continue }
      cost = course.cost + (leg_cost(game, from, next, course.holes.size) else continue)
      if best[next] is some(other) and not is_better(game, cost, course.holes.size + 1, other) {
        continue
      }

      best[next] = Course { holes: course.holes + [next], cost }
    }
  }

  none
}

// At the same cost, more swims leave the pup with more breath.
fn is_better(game: Game, cost: Int, swims: Int, other: Course) -> Bool {
  cost < other.cost or (cost == other.cost and game.is_pup_along and swims > other.holes.size)
}

fn nearest(best: [Course?], settled: Set<Int>) -> (Int, Course)? {
  claim if result is some((hole, course)) { 0 <= hole < best.size and best[hole] == course }
  claim if result is none {
    every hole, entry in best { entry is none or settled.has(hole) }
  }

  var found: (Int, Course)? = none
  for hole, entry in best {
    course = entry else continue
    if settled.has(hole) { continue }
    if found is some((_, other)) and other.cost <= course.cost { continue }
    found = (hole, course)
  }

  found
}

fn leg_cost(game: Game, from: Int, to: Int, earlier_swims: Count) -> Int? {
  spec breath = rulebook.breath_after(game, earlier_swims)
  claim (result is not none) == rulebook.is_within(game, from, to, breath)
  claim if result is some(cost) { cost == rulebook.arrival_cost(game, from, to) }

  if game.bear_hole() == to { return none }
  swim = game.leader().plan_swim(game.sea, from, to, game.breath_after(earlier_swims))
  if not swim.arrives() { return none }
  game.travel_cost(swim) + game.sea.holes[to].ice
}

spec fn last_stop(game: Game, holes: [Int]) -> Int { holes.last() else game.leader().at }

// What the rulebook would charge for each swim, added up. It's none if a swim would turn back on
// the breath that they have by then, or if a hole comes twice, since its ice would be gone.
pub spec fn price(game: Game, holes: [Int]) -> Int? {
  to = holes.last() else return 0
  earlier = holes[..holes.size - 1]
  from = last_stop(game, earlier)
  if earlier.has(to) or to == game.leader().at { return none }
  if not rulebook.is_within(game, from, to, rulebook.breath_after(game, earlier.size)) {
    return none
  }

  (try price(game, earlier)) + rulebook.arrival_cost(game, from, to)
}

// Each is a course to its own hole, by way of settled ones.
spec fn are_courses(game: Game, best: [Course?], settled: Set<Int>) -> Bool {
  every hole, entry in best {
    if entry is some(found) {
      price(game, found.holes) == found.cost
        and last_stop(game, found.holes) == hole
        and every stop in found.holes { stop == hole or settled.has(stop) }
    }
  }
}

// Each swim changes the game, but only as the price has allowed for.
pub proof fn costs_its_price(game: Game, holes: [Int]) {
  claim if price(game, holes) is some(cost)
      and after_each(game, holes.map(hole => Move.swim(hole))) is some(later) {
    later.strength == game.strength - cost
      and later.leader().at == last_stop(game, holes)
      and is_on_the_way(game, holes, later)
      and not sequences.turns_back(game, holes.map(hole => Move.swim(hole)))
  }

  if holes.size > 0 {
    earlier = holes[..holes.size - 1]
    costs_its_price(game, earlier)
    prove holes.map(hole => Move.swim(hole))[..holes.size - 1]
      == earlier.map(hole => Move.swim(hole))

    // The last swim starts from a game in which its hole is as near and as free as it was.
    to = holes[holes.size - 1]
    if price(game, holes) is not none
        and after_each(game, earlier.map(hole => Move.swim(hole))) is some(before) {
      from = last_stop(game, earlier)
      prove is_on_the_way(game, earlier, before) and before.leader().at == from
      prove lengths.gap(before.sea, from, to) == lengths.gap(game.sea, from, to)
      prove rulebook.arrives(before, from, to)
      prove rulebook.arrival_cost(before, from, to) == rulebook.arrival_cost(game, from, to)
      if after_each(game, holes.map(hole => Move.swim(hole))) is some(later) {
        prove later.leader().at == to and later.bear?.at == before.bear?.at
        prove promises.ice_holds_by_day(before, later)
        prove every hole in before.leader().known { later.leader().known.has(hole) }
        prove game.is_pup_along or later.routes == before.routes
        prove every hole: Int { holes.has(hole) == (earlier.has(hole) or hole == to) }
      }
    }
  }
}

// No swim of a course is refused, if there's the strength for all of them.
pub proof fn is_accepted(game: Game, holes: [Int]) {
  claim if game.is_under_way() and price(game, holes) is some(cost) and cost <= game.strength {
    sequences.are_allowed(game, holes.map(hole => Move.swim(hole)))
  }

  if holes.size > 0
      and game.is_under_way()
      and price(game, holes) is some(cost)
      and cost <= game.strength {
    (earlier, to) = (holes[..holes.size - 1], holes[holes.size - 1])
    from = last_stop(game, earlier)
    is_accepted(game, earlier)
    costs_its_price(game, earlier)

    if after_each(game, earlier.map(hole => Move.swim(hole))) is some(before) {
      prove is_on_the_way(game, earlier, before) and before.leader().at == from
      prove lengths.gap(before.sea, from, to) == lengths.gap(game.sea, from, to)
      prove rulebook.arrives(before, from, to)
      prove rulebook.arrival_cost(before, from, to) == rulebook.arrival_cost(game, from, to)
    }
  }
}

spec fn is_on_the_way(game: Game, visited: [Int], later: Game) -> Bool {
  (later.season == game.season and later.is_pup_along == game.is_pup_along)
    and (later.bear?.at == game.bear?.at and later.ending == game.ending)
    and later.mother.breath == game.mother.breath
    and later.pup.breath
      == rulebook.lungs_grown(game, if game.is_pup_along { 4 * visited.size } else { 0 })
    and (game.is_pup_along or later.routes == game.routes)
    and (every hole in game.leader().known { later.leader().known.has(hole) })
    and later.sea.spread == game.sea.spread
    and later.sea.holes.size == game.sea.holes.size
    and every i, hole in game.sea.holes {
      later.sea.holes[i].origin == hole.origin
        and (visited.has(i) or later.sea.holes[i].ice == hole.ice)
    }
}
