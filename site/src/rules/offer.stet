// What the player is offered: where a press on a hole would lead, and what a night would bring.
import ./course { Course }
import ./game { Game, Move, after_each, fishing_cost }
import ./lengths
import ./promises
import ./sea { den }
import ./seal { Swim }

pub type Offer =
  // The leader is in this hole already, so a press dives for fish.
  | here
  | shut
  | bear_there
  | out_of_sight
  | travel(course: Course)
  // No course gets there, so the swimmers would set out straight for it and turn back.
  | attempt(swim: Swim, cost: Int)

pub fn offer(game: Game, hole: Int) -> Offer {
  // An accepted press takes just the strength that was offered, and only a course moves the seal.
  claim if after_each(game, result.moves()) is some(later) {
    later.strength == game.strength - result.cost()
      and later.leader().at == (if result is :travel(_) { hole } else { game.leader().at })
  }

  // Every swim of a course arrives.
  claim if result is :travel(_) and after_each(game, result.moves()) is not none {
    not promises.turns_back(game, result.moves())
  }

  // A course is accepted if there's the strength for it.
  claim if game.is_under_way() and result is :travel(found) and found.cost <= game.strength {
    promises.are_allowed(game, found.moves())
  }

  claim if promises.is_hidden(game, hole) { result.moves().is_empty() }

  // The bear's hole has no price and no try.
  claim if game.is_under_way() { (result == :bear_there) == (game.bear?.at == hole) }

  leader = game.leader()
  if not is_in_sight(game, hole) { return :out_of_sight }
  if hole == leader.at { return :here }
  if not game.sea.is_open(hole) { return :shut }
  if game.bear_hole() == hole { return :bear_there }
  if course.cheapest(game, hole) is some(found) {
    proof course.costs_its_price(game, found.holes)
    proof course.is_accepted(game, found.holes)
    return :travel(found)
  }

  swim = leader.plan_swim(game.sea, leader.at, hole, game.breath())
  :attempt(swim, game.travel_cost(swim))
}

pub fn Offer.cost(self) -> Int {
  match self {
    :here => fishing_cost
    :shut | :bear_there | :out_of_sight => 0
    :travel(found) => found.cost
    :attempt(_, cost) => cost
  }
}

// The moves that taking the offer makes.
pub fn Offer.moves(self) -> List<Move> {
  match self {
    :here => [:fish]
    :shut | :bear_there | :out_of_sight => []
    :travel(found) => found.moves()
    :attempt(swim, _) => [:swim(swim.to)]
  }
}

// Whether only the bear puts a hole out of reach. It leaves no course there, or else only one that
// takes more strength than is left.
pub fn is_cut_off_by_bear(game: Game, hole: Int) -> Bool {
  if game.bear_hole() is none { return false }
  clear = course.cheapest(game.without_bear(), hole) else return false
  around = course.cheapest(game, hole) else return true
  clear.cost <= game.strength < around.cost
}

// The price of a try for a hole that's too far, as a press on that hole has given it.
pub data Quote { hole: Int, cost: Int }

// All that a press on a hole does. It may make some moves, or give a price and make none.
pub data Press { moves: List<Move> = [], quote: Quote? = none }

// `last_quote` is what the press just before this one gave.
pub fn press(game: Game, hole: Int, last_quote: Quote?) -> Press {
  // No swim turns back unless the press before gave just what it spends, for that very hole.
  claim if after_each(game, result.moves) is some(later)
      and promises.turns_back(game, result.moves) {
    last_quote == Quote { hole, cost: game.strength - later.strength }
  }

  // A press either takes the offer or makes no move, and only a try is ever held back.
  claim result.moves == offer(game, hole).moves()
    or (result.moves.is_empty() and offer(game, hole) is :attempt(_, _))

  claim if game.is_under_way() and game.bear?.at == hole { result == Press {} }

  // Giving a price spends nothing.
  claim if result.quote is some(given) {
    given == Quote { hole, cost: offer(game, hole).cost() } and result.moves.is_empty()
  }

  offered = offer(game, hole)
  if offered is :attempt(_, cost) {
    if cost > game.strength { return Press {} }
    quote = Quote { hole, cost }
    if last_quote != quote { return Press { quote } }
  }

  Press { moves: offered.moves() }
}

// The mother can hear every crack in the fjord. The young seal has only its map, and the glimmer of
// any open hole that's near enough to try for from where it is.
pub fn is_in_sight(game: Game, hole: Int) -> Bool {
  claim result == can_see(game, hole)
  claim if promises.is_hidden(game, hole) { not result }

  if game.season == :nursing or game.pup.knows(hole) { return true }
  game.season == :alone
    and game.sea.is_open(hole)
    and game.pup.plan_swim(game.sea, game.pup.at, hole, game.breath()).arrives()
}

// In spring the map shows only the holes that the pup has been in. In its own winter it adds those
// that are open, and within half a breath of the one that it's in.
pub spec fn can_see(game: Game, hole: Int) -> Bool {
  match game.season {
    :nursing => true
    :spring => game.pup.known.has(hole)
    :alone => game.pup.known.has(hole)
      or (game.sea.is_open(hole)
        and 2 * lengths.gap(game.sea, game.pup.at, hole) <= game.pup.breath)
  }
}

// The usual way to end the day. The mother swims home first if she can, and the young seal has no
// den to go to.
pub fn bedtime(game: Game) -> List<Move> {
  claim ends_the_day(result)
  claim if after_each(game, result) is not none { not promises.turns_back(game, result) }

  if game.season == :nursing and offer(game, den) is :travel(home) and home.cost <= game.strength {
    return home.moves() + [:sleep]
  }

  [:sleep]
}

// Any number of swims, and then sleep.
pub spec fn ends_the_day(moves: [Move]) -> Bool {
  moves.last() == :sleep and moves[..moves.size - 1].all(move => move is :swim(_))
}

pub spec fn is_seen_to_shut(game: Game, later: Game, hole: Int) -> Bool {
  game.sea.is_open(hole) and not later.sea.is_open(hole) and can_see(game, hole)
}

// The holes in sight that are open in one game and have shut in a later one.
pub fn holes_lost(game: Game, later: Game) -> List<Int> {
  claim every hole: Int { result.has(hole) == is_seen_to_shut(game, later, hole) }

  var lost = List<Int>()
  for hole in 0..game.sea.holes.size {
    if game.sea.is_open(hole) and not later.sea.is_open(hole) and is_in_sight(game, hole) {
      lost.push(hole)
    }
  }

  lost
}

// How many fishing grounds lie under a hole that the pup knows. Until it sets out, that goes by
// where the holes will be next winter, since one may have drifted over a ground only lately.
pub fn grounds_on_map(game: Game) -> Int {
  // The player judges by this count whether the pup is ready, so the summer mustn't change it.
  claim if game.season == :alone { result == grounds_known(game) }
  claim if game.after([:set_out]) is some(winter) { result == grounds_known(winter) }

  ice = if game.season == :alone { game.sea } else { game.fjord.next_ice() }
  Set.of(game.pup.known.filter_map(hole => ice.ground_under(hole))).size
}

spec fn grounds_known(game: Game) -> Int {
  Set.of(game.pup.known.filter_map(hole => lengths.ground_under(game.sea, hole))).size
}

// The young seal only knows of a ground that lies under a hole that it can see.
pub fn is_ground_in_sight(game: Game, ground: Int) -> Bool {
  claim result
    == (game.season == :nursing or any hole in 0..game.sea.holes.size {
      lengths.ground_under(game.sea, hole) == ground and can_see(game, hole)
    })

  for hole in 0..game.sea.holes.size {
    if game.sea.ground_under(hole) == ground and is_in_sight(game, hole) { return true }
  }

  game.season == :nursing
}
