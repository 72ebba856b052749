import ./bedtime { bedtime }
import ./fjord { Fjord }
import ./game { Route }
import ./helpers { bank, far, near, played }
import ./offer
import ./sea { Hole, Spot, den }

test "a hole beyond her breath is reached by way of another" {
  expect cheapest(played([]), far) == Course { holes: [bank, far], cost: (4 + 2) + 4 }
  expect cheapest(played([]), den) == Course { holes: [], cost: 0 }
}

test "with the pup along, the course keeps to the pup's breath" {
  game = played([:sleep, :take_pup])
  expect cheapest(game, near)?.holes == [near] and cheapest(game, bank) is none
}

test "of two ways that cost the same, the pup is taken by the one with more swims" {
  holes = [(0, 0, 0), (90, 0, 2), (180, 0, 0), (40, 80, 0), (140, 80, 0)].map(
    ((x, y, ice)) => Hole { name: "Hole", origin: Spot { x, y }, ice }
  )
  start = Game(Fjord { holes, grounds: [], cracks: [] })

  // She clears all but hole 1, which then has 3 steps of ice. Each swim with the pup takes 3.
  game = start.after([:swim(3), :swim(4), :swim(2), :swim(den), :sleep, :take_pup])
    else panic("a move was refused")
  expect game.after([:swim(1), :swim(2)])?.strength == 30 - 9
  expect cheapest(game, 2) == Course { holes: [3, 4, 2], cost: 9 }
}

test "a course costs what it says, and no swim with one stop is cheaper" (seed: u16, pick: u8) {
  game = Game(Fjord.from_seed(seed))
  to = Int(pick) % game.sea.holes.size
  course = cheapest(game, to) else panic("every hole can be reached on the first day")
  arrived = game.after(course.moves()) else panic("the course was refused")
  expect arrived.mother.at == to and game.strength - arrived.strength == course.cost

  for stop in 0..game.sea.holes.size {
    other = game.after([:swim(stop), :swim(to)]) else continue
    if other.mother.at == to { expect other.strength <= arrived.strength }
  }
}

data Way { to: Int, cost: Int, swims: Int }

// A way with one more swim, if that would arrive. It goes by the numbers in README.md.
fn extended(game: Game, way: Way, to: Int) -> Way? {
  gap = game.sea.gap(way.to, to)
  grown = min(game.pup.breath + 4 * way.swims, 240)
  breath = if game.is_pup_along { grown } else { game.leader().breath }
  needed = if game.leader().knows(to) { gap } else { 2 * gap }
  if not game.sea.is_open(to) or needed > breath or game.bear_hole() == to { return none }

  is_practiced = game.season == :alone and game.routes.has(Route.between(way.to, to))
  for_length = gap.ceil_div(if is_practiced { 120 } else { 60 })
  for_pup = if game.is_pup_along { 1 } else { 0 }
  Way { to, cost: way.cost + for_length + for_pup + game.sea.holes[to].ice, swims: way.swims + 1 }
}

// Of all the ways that add one swim to a way that's been found, and end in a new hole, the next to
// be found is the cheapest, and then the one with the most swims.
fn plain_ways(game: Game) -> List<Way> {
  var ways: List<Way> = [Way { to: game.leader().at, cost: 0, swims: 0 }]
  loop {
    var longer = List<Way>()
    for to in 0..game.sea.holes.size {
      if ways.any(way => way.to == to) { continue }
      for way in ways {
        if game.leader().knows(way.to) { longer.push(extended(game, way, to) else continue) }
      }
    }

    ways.push(longer.min_by(way => (way.cost, -way.swims)) else return ways)
  }
}

// Returns how many of the courses have a swim that's longer than the breath that they set out with.
fn check_courses(game: Game) -> Int {
  ways = plain_ways(game)
  var growing = 0
  for to in 0..game.sea.holes.size {
    (way, found) = (ways.first_where(other => other.to == to), cheapest(game, to))
    expect found?.cost == way?.cost
    course = found else continue
    if game.is_pup_along { expect way?.swims == course.holes.size }

    // It makes no detour, and comes up in no hole twice.
    stops = [game.leader().at] + course.holes
    expect Set.of(stops).size == stops.size
    for i, stop in course.holes { expect cheapest(game, stop)?.holes == course.holes[..i + 1] }

    if not game.is_under_way() or course.cost > game.strength { continue }
    var later = copy game, has_grown_into_it = false
    for stop in course.holes {
      gap = game.sea.gap(later.leader().at, stop)
      expect gap <= later.breath()
      later = later.after([:swim(stop)]) else panic("a swim of the course was refused")
      expect later.leader().at == stop
      if gap > game.breath() { has_grown_into_it = true }
    }

    if has_grown_into_it { growing += 1 }
  }

  growing
}

test "all through both winters, a course is found if there is one, and none is cheaper" {
  set_time_limit(2m)
  (seed, has_bear) = (each(1..=4), each(false, true))
  var game = Game(Fjord.from_seed(seed), has_bear: has_bear), growing = 0
  for move in helpers.won(seed, has_bear: has_bear) {
    growing += check_courses(game)
    _ = game.play(move)
  }

  expect growing > 0
}

test "wherever the pup is taken, the courses from there count on its growing" (
  seed: u16,
  picks: List<u8>,
) {
  start: List<Move> = [:sleep, :take_pup]
  var game = Game(Fjord.from_seed(seed)).after(start) else panic("the pup wasn't taken")
  for pick in picks {
    _ = check_courses(game)
    moves = offer.offer(game, Int(pick) % game.sea.holes.size).moves()
    game = game.after(moves) else game.after(start) else game
  }
}

test "wherever the bear lies, the courses are the cheapest that go around it" (
  seed: u16,
  picks: List<u8>,
) {
  var game = Game(Fjord.from_seed(seed), has_bear: true)
  for pick in picks {
    _ = check_courses(game)
    moves = offer.offer(game, Int(pick) % game.sea.holes.size).moves()
    game = game.after(moves) else game
    if pick % 2 == 0 { game = game.after(bedtime(game)) else game }
    if pick % 4 == 0 { game = game.after([:take_pup]) else game }
  }
}
