import random
import ./bedtime { bedtime }
import ./course
import ./fjord { Fjord }
import ./game { Season }
import ./helpers { bank, near, played }
import ./sea { Ground, Hole, Spot, den }
import ./sight

fn trip_to(holes: [Int], cost: Int) -> Trip {
  Trip { hole: holes[holes.size - 1], course: Course { holes, cost } }
}

test "with no fish under her she's offered a trip, and with some only a dive" {
  meal = next_meal(played([]))
  expect meal == :trip(trip_to([bank], 4 + 2))
  expect meal.moves() == [:swim(bank), :fish] and meal.cost() == 9
  expect next_meal(played([:swim(bank)])) == :dive

  // She's full, but there are still fish below.
  expect next_meal(played([:swim(bank), :fish])) == :dive
}

test "there's no trip if she's full, or can get to no fish, or is too tired" {
  expect next_meal(played([:swim(bank), :fish, :swim(near)])) == :too_full
  expect next_meal(played([:sleep, :take_pup])) == :out_of_reach

  // She has emptied the only ground.
  expect next_meal(played([:sleep, :swim(bank), :fish])) == :out_of_reach

  // From Near, Bank takes 2 and its 2 steps of ice. Each lap to the den and back takes 4.
  var moves: List<Move> = [:swim(near)]
  for _ in 0..5 { moves.extend([:swim(den), :swim(near)]) }
  expect played(moves).strength == 7 and next_meal(played(moves)) == :trip(trip_to([bank], 4))
  expect next_meal(played(moves + [:swim(den), :swim(near)])) == :too_tiring(trip_to([bank], 4))
}

// The hole that she's offered, of two that are 100 m either side of the den. Each is given by its
// name, its ice and its fish.
fn chosen(east: (Text, u8, u8), west: (Text, u8, u8)) -> Text? {
  var fjord = Fjord {
    holes: [Hole { name: "Den", origin: Spot { x: 0, y: 0 } }],
    grounds: [],
    cracks: [],
  }

  for (x, (name, ice, fish)) in [(100, east), (-100, west)] {
    fjord.holes.push(Hole { name, origin: Spot { x, y: 0 }, ice: Int(ice) })
    fjord.grounds.push(Ground { name: "Ground", middle: Spot { x, y: 0 }, fish: Int(fish) })
  }

  :trip(trip) = next_meal(Game(fjord)) else return none
  fjord.holes[trip.hole].name
}

test "the least strength comes first, then the most fish, and then the alphabet" {
  (better, worse) = each(
    (("Sigh", u8(0), u8(1)), ("Anvil", u8(1), u8(8))),
    (("Sigh", u8(1), u8(5)), ("Anvil", u8(1), u8(4))),
    (("Thimble", u8(1), u8(4)), ("Thunder", u8(1), u8(4))),
    (("Sigh", u8(4), u8(1)), ("Anvil", u8(0), u8(0))),
    (("Sigh", u8(4), u8(1)), ("Anvil", u8(5), u8(8))),
  )

  expect chosen(better, worse) == better.0 and chosen(worse, better) == better.0
}

test "the young seal is sent to a strange hole that it can see, but isn't told of one that it can't" {
  var moves: List<Move> = [:set_out, :swim(1)]
  for _ in 0..3 { moves.extend([:sleep, :fish]) }
  game = helpers.spring(lessons: 16).after(moves) else panic("a move was refused")
  expect game.pup.known == [den, 1] and fish_at(game, 1) == 0 and game.pup_fat < 12

  // The other holes are within half a breath of the den, but not of this one.
  expect course.cheapest(game, 2)?.holes == [den, 2] and fish_at(game, 2) > 0
  expect next_meal(game) == :out_of_reach
  at_den = game.after([:swim(den)]) else panic("it didn't get to the den")
  expect next_meal(at_den) is :trip(trip) and not at_den.pup.knows(trip.hole)
}

fn fish_at(game: Game, hole: Int) -> Int {
  game.sea.ground_under(hole).map(ground => Int(game.sea.grounds[ground].fish)) else 0
}

// The holes with fish that a press would swim to, nearest first, by the words in README.md.
fn plain_choices(game: Game) -> List<(Int, Int, Text, Int)> {
  var choices = List<(Int, Int, Text, Int)>()
  for hole, state in game.sea.holes {
    way = course.cheapest(game, hole) else continue
    if fish_at(game, hole) > 0 and sight.is_in_sight(game, hole) {
      choices.push((way.cost, -fish_at(game, hole), state.name, hole))
    }
  }

  choices.sorted()
}

// Returns the kind of meal, so that the test can tell that it has met them all.
fn check_meal(game: Game) -> Str {
  meal = next_meal(game)
  if fish_at(game, game.leader().at) > 0 {
    expect meal == :dive and meal.moves() == [:fish] and meal.cost() == 3
    return "dive"
  }

  if meal is not :trip(_) { expect game.after(meal.moves()) is none and meal.cost() == 3 }
  if game.leader_fat() == 12 {
    expect meal == :too_full
    return "full"
  }

  (cost, _, _, hole) = plain_choices(game).first() else {
    expect meal == :out_of_reach
    return "out of reach"
  }

  if cost + 3 > game.strength {
    expect meal is :too_tiring(trip) and trip.hole == hole and trip.cost() == cost + 3
    return "too tiring"
  }

  // It's just what two presses on the hole would do.
  expect meal is :trip(trip) and trip.hole == hole and meal.cost() == cost + 3
  there = game.after(offer.press(game, hole, none).moves) else panic("the course was refused")
  fed = there.after(offer.press(there, hole, none).moves) else panic("the dive was refused")
  expect game.after(meal.moves()) == fed and fed.strength == game.strength - meal.cost()
  if game.leader().knows(hole) { "trip" } else { "trip to a strange hole" }
}

// The game after a press on one of the holes or the buttons.
fn after_press(game: Game, pick: u8) -> Game {
  moves: List<Move> = match pick % 7 {
    0 => next_meal(game).moves()
    1 => bedtime(game)
    2 => [:take_pup]
    else => offer.offer(game, Int(pick) % game.sea.holes.size).moves()
  }

  game.after(moves) else game
}

// Each moment of some games that are won, and where a few presses at random lead from there.
fn moments(has_bear: Bool) -> List<Game> {
  var rng = random.new(1), found = List<Game>()
  for seed in 1..=60 {
    var now = Game(Fjord.from_seed(seed), has_bear: has_bear)
    for move in helpers.won(seed, has_bear: has_bear) {
      _ = now.play(move) catch _ { panic("a move was refused") }
      var astray = copy now
      for _ in 0..(if now.season == :alone { 12 } else { 2 }) {
        found.push(astray)
        astray = after_press(astray, u8(rng.below(256)))
      }
    }
  }

  found
}

test "all through both winters, the meal is the one that README.md describes" {
  set_time_limit(2m)
  var kinds = Set<(Season, Text)>()
  for game in moments(each(false, true)) {
    if game.is_under_way() {
      kinds.add((game.season, check_meal(game)))
    } else {
      expect next_meal(game) == :dive
    }
  }

  expect kinds.size == 2 * 6
}

test "wherever she wanders, the meal is the one that README.md describes" (
  seed: u16,
  has_bear: Bool,
  picks: List<u8>,
) {
  var game = Game(Fjord.from_seed(seed), has_bear: has_bear)
  for pick in picks {
    if not game.is_under_way() { return }
    _ = check_meal(game)
    game = after_press(game, pick)
  }
}
