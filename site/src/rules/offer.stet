// What a press on a hole offers, what that costs, and which moves the press makes.
import ./course { Course }
import ./game { Game, Move, after_each, fishing_cost }
import ./promises
import ./seal { Swim }
import ./sequences
import ./sight

pub type Offer =
  // The leader is in this hole already, so a press dives for fish.
  | here
  | shut
  | bear_there
  | out_of_sight
  | travel(course: Course)
  // No course gets there, so the swimmers would set out straight for it and turn back.
  | attempt(swim: Swim, cost: Int)

pub fn offer(game: Game, hole: Int) -> Offer {
  // An accepted press takes just the strength that was offered, and only a course moves the seal.
  claim if after_each(game, result.moves()) is some(later) {
    later.strength == game.strength - result.cost()
      and later.leader().at == (if result is :travel(_) { hole } else { game.leader().at })
  }

  // Every swim of a course arrives.
  claim if result is :travel(_) and after_each(game, result.moves()) is not none {
    not sequences.turns_back(game, result.moves())
  }

  // A course is accepted if there's the strength for it.
  claim if game.is_under_way() and result is :travel(found) and found.cost <= game.strength {
    sequences.are_allowed(game, found.moves())
  }

  claim if promises.is_hidden(game, hole) { result.moves().is_empty() }

  // The bear's hole has no price and no try.
  claim if game.is_under_way() { (result == :bear_there) == (game.bear?.at == hole) }

  leader = game.leader()
  if not sight.is_in_sight(game, hole) { return :out_of_sight }
  if hole == leader.at { return :here }
  if not game.sea.is_open(hole) { return :shut }
  if game.bear_hole() == hole { return :bear_there }
  if course.cheapest(game, hole) is some(found) {
    proof course.costs_its_price(game, found.holes)
    proof course.is_accepted(game, found.holes)
    return :travel(found)
  }

  swim = leader.plan_swim(game.sea, leader.at, hole, game.breath())
  :attempt(swim, game.travel_cost(swim))
}

pub fn Offer.cost(self) -> Int {
  match self {
    :here => fishing_cost
    :shut | :bear_there | :out_of_sight => 0
    :travel(found) => found.cost
    :attempt(_, cost) => cost
  }
}

// The moves that taking the offer makes.
pub fn Offer.moves(self) -> List<Move> {
  match self {
    :here => [:fish]
    :shut | :bear_there | :out_of_sight => []
    :travel(found) => found.moves()
    :attempt(swim, _) => [:swim(swim.to)]
  }
}

// Whether only the bear puts a hole out of reach. It leaves no course there, or else only one that
// takes more strength than is left.
pub fn is_cut_off_by_bear(game: Game, hole: Int) -> Bool {
  if game.bear_hole() is none { return false }
  clear = course.cheapest(game.without_bear(), hole) else return false
  around = course.cheapest(game, hole) else return true
  clear.cost <= game.strength < around.cost
}

// The price of a try for a hole that's too far, as a press on that hole has given it.
pub data Quote { hole: Int, cost: Int }

// All that a press on a hole does. It may make some moves, or give a price and make none.
pub data Press { moves: List<Move> = [], quote: Quote? = none }

// `last_quote` is what the press just before this one gave.
pub fn press(game: Game, hole: Int, last_quote: Quote?) -> Press {
  // No swim turns back unless the press before gave just what it spends, for that very hole.
  claim if after_each(game, result.moves) is some(later)
      and sequences.turns_back(game, result.moves) {
    last_quote == Quote { hole, cost: game.strength - later.strength }
  }

  // A press either takes the offer or makes no move, and only a try is ever held back.
  claim result.moves == offer(game, hole).moves()
    or (result.moves.is_empty() and offer(game, hole) is :attempt(_, _))

  claim if game.is_under_way() and game.bear?.at == hole { result == Press {} }

  // Giving a price spends nothing.
  claim if result.quote is some(given) {
    given == Quote { hole, cost: offer(game, hole).cost() } and result.moves.is_empty()
  }

  offered = offer(game, hole)
  if offered is :attempt(_, cost) {
    if cost > game.strength { return Press {} }
    quote = Quote { hole, cost }
    if last_quote != quote { return Press { quote } }
  }

  Press { moves: offered.moves() }
}
