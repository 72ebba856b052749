// Finds the cheapest way to a hole, by way of others.
import ./game { Game, Move }

// Some swims, one after another, and the strength that they take with the scraping.
pub data Course { holes: List<Int>, cost: Int }

pub fn Course.moves(self) -> List<Move> { @holes.map(hole => Move.swim(hole)) }

// The cheapest course on which no swim turns back, however much strength is left. It only passes
// through holes that the leader knows, though it may end at a new one.
pub fn cheapest(game: Game, to: Int) -> Course? {
  var best: List<Course?> = List.filled(game.sea.holes.size, none)
  var settled = Set<Int>()
  best[game.leader().at] = Course { holes: [], cost: 0 }

  while nearest(best, settled) is some((from, course)) {
    if from == to { return course }
    settled.add(from)
    if not game.leader().knows(from) { continue }

    for next in 0..best.size {
      cost = course.cost + (leg_cost(game, from, next) else continue)
      if best[next] is some(other) and other.cost <= cost { continue }
      best[next] = Course { holes: course.holes + [next], cost }
    }
  }

  none
}

fn nearest(best: [Course?], settled: Set<Int>) -> (Int, Course)? {
  var found: (Int, Course)? = none
  for hole, entry in best {
    course = entry else continue
    if settled.has(hole) { continue }
    if found is some((_, other)) and other.cost <= course.cost { continue }
    found = (hole, course)
  }

  found
}

fn leg_cost(game: Game, from: Int, to: Int) -> Int? {
  swim = game.leader().plan_swim(game.sea, from, to, game.breath())
  if not swim.arrives() { return none }
  game.travel_cost(swim) + game.sea.holes[to].ice
}
