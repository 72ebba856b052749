// What the "Fish" button offers: a dive where the seal is, or a trip to the nearest fish.
import ./course { Course }
import ./fat { most_fat }
import ./game { Game, Move, fishing_cost }
import ./offer

// The usual course to a hole, and then a dive there.
pub data Trip { hole: Int, course: Course }

pub fn Trip.cost(self) -> Int { @course.cost + fishing_cost }

pub type Meal =
  // There are fish under the leader, or else the winter is over. The dive may yet be refused.
  | dive
  | trip(trip: Trip)
  | too_full
  | out_of_reach
  | too_tiring(trip: Trip)

pub fn next_meal(game: Game) -> Meal {
  if not game.is_under_way() or fish_under(game, game.leader().at) > 0 { return :dive }
  if game.leader_fat() == most_fat { return :too_full }
  trip = nearest_fish(game) else return :out_of_reach
  if trip.cost() > game.strength { :too_tiring(trip) } else { :trip(trip) }
}

// The moves that the button asks for. Where no trip is offered it's a dive, as the button then
// says.
pub fn Meal.moves(self) -> List<Move> {
  if self is :trip(trip) { trip.course.moves() + [:fish] } else { [:fish] }
}

pub fn Meal.cost(self) -> Int {
  if self is :trip(trip) { trip.cost() } else { fishing_cost }
}

// It goes by what a press on each hole would do, so it never gives away one that's out of sight.
fn nearest_fish(game: Game) -> Trip? {
  var nearest: Trip? = none
  for hole in 0..game.sea.holes.size {
    if fish_under(game, hole) == 0 { continue }
    :travel(course) = offer.offer(game, hole) else continue
    trip = Trip { hole, course }
    if nearest is some(other) and not is_nearer(game, trip, other) { continue }
    nearest = trip
  }

  nearest
}

fn is_nearer(game: Game, trip: Trip, other: Trip) -> Bool {
  if trip.course.cost != other.course.cost { return trip.course.cost < other.course.cost }
  (fish, other_fish) = (fish_under(game, trip.hole), fish_under(game, other.hole))
  if fish != other_fish { return fish > other_fish }
  game.sea.holes[trip.hole].name < game.sea.holes[other.hole].name
}

fn fish_under(game: Game, hole: Int) -> Int {
  ground = game.sea.ground_under(hole) else return 0
  game.sea.grounds[ground].fish
}
