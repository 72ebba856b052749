// What the "Fish" button offers: a dive where the seal is, or a trip to the nearest fish.
import ./course { Course }
import ./fat { most_fat }
import ./game { Game, Move, after_each, fishing_cost }
import ./lengths
import ./offer
import ./promises
import ./rulebook
import ./sequences

// The usual course to a hole, and then a dive there.
pub data Trip { hole: Int, course: Course }

pub fn Trip.cost(self) -> Int { @course.cost + fishing_cost }

pub type Meal =
  // There are fish under the leader, or else the winter is over. The dive may yet be refused.
  | dive
  | trip(trip: Trip)
  | too_full
  | out_of_reach
  | too_tiring(trip: Trip)

pub fn next_meal(game: Game) -> Meal {
  // A press spends just the strength that's shown, and the seal eats at the hole that's named.
  claim if after_each(game, result.moves()) is some(later) {
    later.strength == game.strength - result.cost()
      and ate_at(game, if result is :trip(trip) { trip.hole } else { game.leader().at }, later)
      and not sequences.turns_back(game, result.moves())
  }

  // A trip that's offered is never refused partway.
  claim if result is :trip(_) { sequences.are_allowed(game, result.moves()) }

  spec is_wanted = game.is_under_way() and fish_at(game, game.leader().at) == 0
  claim (result == :dive) == not is_wanted
  claim (result == :too_full) == (is_wanted and game.leader_fat() == 12)
  claim if result == :out_of_reach {
    every hole in 0..game.sea.holes.size { not has_fish_in_reach(game, hole) }
  }

  claim if result is :trip(trip) | :too_tiring(trip) {
    is_nearest(game, trip, game.sea.holes.size)
      and (result is :trip(_)) == (trip.course.cost + 3 <= game.strength)
  }

  // Neither the button nor its words give away a hole that's out of sight, or name the bear's.
  claim if result is :trip(trip) | :too_tiring(trip) {
    not promises.is_hidden(game, trip.hole) and game.bear?.at != trip.hole
  }

  proof dive_feeds(game)
  if not game.is_under_way() or fish_under(game, game.leader().at) > 0 { return :dive }
  if game.leader_fat() == most_fat { return :too_full }
  trip = nearest_fish(game) else return :out_of_reach
  if trip.cost() > game.strength { return :too_tiring(trip) }

  proof trip_feeds(game, trip)
  :trip(trip)
}

// The moves that the button asks for. Where no trip is offered it's a dive, as the button then
// says.
pub fn Meal.moves(self) -> List<Move> {
  if self is :trip(trip) { trip.course.moves() + [:fish] } else { [:fish] }
}

pub fn Meal.cost(self) -> Int {
  if self is :trip(trip) { trip.cost() } else { fishing_cost }
}

// It goes by what a press on each hole would do, so it never gives away one that's out of sight.
fn nearest_fish(game: Game) -> Trip? {
  claim is_best_of(game, game.sea.holes.size, result)

  var nearest: Trip? = none
  for hole in 0..game.sea.holes.size {
    invariant is_best_of(game, hole, nearest)

    if fish_under(game, hole) == 0 { continue }
    :travel(course) = offer.offer(game, hole) else continue
    trip = Trip { hole, course }
    if nearest is some(other) and not is_nearer(game, trip, other) { continue }
    nearest = trip
  }

  nearest
}

fn is_nearer(game: Game, trip: Trip, other: Trip) -> Bool {
  if trip.course.cost != other.course.cost { return trip.course.cost < other.course.cost }
  (fish, other_fish) = (fish_under(game, trip.hole), fish_under(game, other.hole))
  if fish != other_fish { return fish > other_fish }
  game.sea.holes[trip.hole].name < game.sea.holes[other.hole].name
}

fn fish_under(game: Game, hole: Int) -> Int {
  claim result == fish_at(game, hole)

  ground = game.sea.ground_under(hole) else return 0
  game.sea.grounds[ground].fish
}

spec fn fish_at(game: Game, hole: Int) -> Int {
  if lengths.ground_under(game.sea, hole) is some(ground) {
    game.sea.grounds[ground].fish
  } else {
    0
  }
}

spec fn has_fish_in_reach(game: Game, hole: Int) -> Bool {
  fish_at(game, hole) > 0 and offer.offer(game, hole) is :travel(_)
}

// The trip is a press's course to some fish, and none of the first `count` holes is a better
// choice.
spec fn is_nearest(game: Game, trip: Trip, count: Int) -> Bool {
  (game.sea.has_hole(trip.hole) and fish_at(game, trip.hole) > 0)
    and offer.offer(game, trip.hole) == :travel(trip.course)
    and every hole in 0..count {
      if fish_at(game, hole) > 0 and offer.offer(game, hole) is :travel(other) {
        (trip.course.cost, -fish_at(game, trip.hole), game.sea.holes[trip.hole].name)
          <= (other.cost, -fish_at(game, hole), game.sea.holes[hole].name)
      }
    }
}

spec fn is_best_of(game: Game, count: Int, found: Trip?) -> Bool {
  if found is some(trip) { return is_nearest(game, trip, count) }
  every hole in 0..count { not has_fish_in_reach(game, hole) }
}

// The leader is in the hole, and is fatter by as many fish as have gone from under it.
spec fn ate_at(game: Game, hole: Int, later: Game) -> Bool {
  eaten = later.leader_fat() - game.leader_fat()
  later.leader().at == hole and eaten > 0 and fish_at(later, hole) == fish_at(game, hole) - eaten
}

// The fish under each hole are as they were.
spec fn has_same_fish(game: Game, later: Game) -> Bool {
  (later.sea.grounds == game.sea.grounds and later.sea.spread == game.sea.spread)
    and later.sea.holes.size == game.sea.holes.size
    and every i, hole in game.sea.holes { later.sea.holes[i].origin == hole.origin }
}

proof fn swims_eat_nothing(game: Game, moves: [Move]) {
  claim if moves.all(move => move is :swim(_)) and after_each(game, moves) is some(later) {
    has_same_fish(game, later)
      and later.leader_fat() == game.leader_fat()
      and later.is_under_way() == game.is_under_way()
  }

  if moves.size > 0 { swims_eat_nothing(game, moves[..moves.size - 1]) }
}

proof fn dive_feeds(game: Game) {
  claim if after_each(game, [:fish]) is some(later) {
    later.strength == game.strength - 3 and ate_at(game, game.leader().at, later)
  }

  if after_each(game, [:fish]) is some(later) {
    at = game.leader().at
    prove later.leader().at == at and later.sea.holes[at].origin == game.sea.holes[at].origin
    prove lengths.ground_under(later.sea, at) == lengths.ground_under(game.sea, at)
  }
}

proof fn trip_feeds(game: Game, trip: Trip) {
  require game.is_under_way() and game.leader_fat() < 12 and trip.course.cost + 3 <= game.strength
  require game.sea.has_hole(trip.hole) and fish_at(game, trip.hole) > 0
  require offer.offer(game, trip.hole) == :travel(trip.course)

  spec moves = Meal.trip(trip).moves()
  claim sequences.are_allowed(game, moves)
  claim if after_each(game, moves) is some(later) {
    later.strength == game.strength - trip.course.cost - 3
      and ate_at(game, trip.hole, later)
      and not sequences.turns_back(game, moves)
  }

  swims = trip.course.moves()
  swims_eat_nothing(game, swims)
  prove moves[..moves.size - 1] == swims
  if after_each(game, swims) is some(there) {
    prove there.leader().at == trip.hole and has_same_fish(game, there)
    prove lengths.ground_under(there.sea, trip.hole) == lengths.ground_under(game.sea, trip.hole)
    prove rulebook.allows(there, :fish)
    prove after_each(game, moves) == after_each(there, [:fish])
    dive_feeds(there)
  }
}
