import random { Rng }
import ./bedtime { bedtime }
import ./fjord { Fjord }
import ./game { Ending, Game, Move, nursing_days }
import ./offer
import ./sea { Ground, Hole, Spot, den }
import ./solver

// These holes lie in a line, at 0, 90, 210 and 440 meters east of the den.
pub const near = 1
pub const bank = 2
pub const far = 3

// The first gale opens this one, 110 meters north of the den.
pub const crack = 4

pub fn straight_fjord() -> Fjord {
  Fjord {
    holes: [
      Hole { name: "Den", origin: Spot { x: 0, y: 0 } },
      Hole { name: "Near", origin: Spot { x: 90, y: 0 }, ice: 1 },
      Hole { name: "Bank", origin: Spot { x: 210, y: 0 }, ice: 2 },
      Hole { name: "Far", origin: Spot { x: 440, y: 0 } },
    ],
    grounds: [Ground { name: "Cod Bank", middle: Spot { x: 240, y: 0 }, fish: 5 }],
    cracks: [Hole { name: "Crack", origin: Spot { x: 0, y: -110 }, ice: 1 }],
  }
}

pub fn played(moves: [Move], has_bear: Bool = false) -> Game {
  Game(straight_fjord(), has_bear: has_bear).after(moves) else panic("a move was refused")
}

// Each of four holes round the den is over a ground of its own, so the winter is easy.
fn rich_fjord() -> Fjord {
  var fjord = Fjord {
    holes: [Hole { name: "Den", origin: Spot { x: 0, y: 0 } }],
    grounds: [],
    cracks: [],
  }

  for (x, y) in [(100, 0), (0, 100), (-100, 0), (0, -100)] {
    fjord.holes.push(Hole { name: "Hole", origin: Spot { x, y } })
    fjord.grounds.push(Ground { name: "Ground", middle: Spot { x, y }, fish: 8 })
  }

  fjord
}

// The pup swims to hole 1 and back on some of the days, and never goes anywhere else.
pub fn spring(lessons: Int = 0, last_nights_away: Int = 0) -> Game {
  var game = Game(rich_fjord())
  for day in 1..=nursing_days {
    var moves: List<Move> = [:swim(1 + day % 4), :fish]
    if day <= nursing_days - last_nights_away { moves.push(:swim(den)) }
    if 2 <= day < 2 + lessons { moves.extend([:take_pup, :swim(1), :swim(den)]) }
    game = game.after(moves + [:sleep]) else panic("a move was refused on day {day}")
  }

  game
}

// Day 6 of the young seal's winter. It left so much scent at hole 1 on its first day that the bear
// has been there ever since, and that hole is about to shut.
pub fn bear_on_the_last_step() -> Game {
  var game = Game(rich_fjord(), has_bear: true)
  for day in 1..=nursing_days {
    // She takes the pup to each hole in turn, so she's never going where the bear is.
    hole = 1 + day % 4
    var moves: List<Move> = [:swim(hole), :fish, :swim(den)]
    if day > 12 { moves = [Move.take_pup] + moves }
    game = game.after(moves + [:sleep]) else panic("a move was refused on day {day}")
  }

  var moves: List<Move> = [:set_out]
  for _ in 0..8 { moves.extend([:swim(1), :swim(den)]) }
  moves.push(:sleep)
  for day in 2..=5 {
    moves.extend([:swim(2 + day % 3), :fish, :swim(den), :sleep])
  }

  game.after(moves) else panic("a move was refused in its own winter")
}

// The moves that win both winters in one of the page's fjords.
pub fn won(seed: Int, has_bear: Bool = false) -> List<Move> {
  solver.winning_moves(Fjord.from_seed(seed), has_bear) else panic("fjord {seed} wasn't won")
}

// The first of a game's moves, as far as spring.
pub fn to_spring(moves: [Move]) -> List<Move> {
  moves[..moves.find(:set_out) else panic("it never set out")]
}

// The same, and on to the young seal's first morning.
pub fn to_first_winter(moves: [Move]) -> List<Move> { to_spring(moves) + [:set_out] }

// The holes that a press would set out for and turn back from, with strength enough to try. It
// doesn't ask `offer.press`, since some tests check that against it.
pub fn holes_to_try(game: Game) -> List<Int> {
  List.filled_by(game.sea.holes.size, hole => Int(hole)).filter(hole => {
    game.is_under_way() and offer.offer(game, hole) is :attempt(_, cost) and cost <= game.strength
  })
}

// Takes some walks of 60 presses at random, from each morning of a game that's won. `visit` is
// given every game on the way, with the moves that lead to it. No walk ends its winter.
pub fn wander(
  seed: Int,
  has_bear: Bool,
  walks: Int,
  draw_press: fn(Game, edit Rng) -> List<Move>,
  visit: fn(Game, [Move]),
) {
  all_moves = won(seed, has_bear: has_bear)
  start = Game(Fjord.from_seed(seed), has_bear: has_bear)
  var rng = random.new(seed)
  for count in 0..all_moves.size {
    if count > 0 and all_moves[count - 1] is not (:sleep | :set_out) { continue }
    morning = start.after(all_moves[..count]) else panic("a move was refused")
    if not morning.is_under_way() { continue }

    for _ in 0..walks {
      var game = copy morning, moves: List<Move> = copy all_moves[..count]
      for _ in 0..60 {
        visit(game, moves)
        pressed = draw_press(game, edit rng)
        later = game.after(pressed) else continue
        if not later.is_under_way() { continue }
        game = later
        moves.extend(pressed)
      }
    }
  }
}

// Half of the swims are for fish, or she would nearly always starve before anything else happened.
pub fn any_press(game: Game, edit rng: Rng) -> List<Move> {
  holes = List.filled_by(game.sea.holes.size, hole => Int(hole))
  fishing_holes = holes.filter(hole => game.sea.ground_under(hole) is not none)
  match rng.below(8) {
    0 => bedtime(game)
    1 | 2 => [:sleep]
    3 => [:take_pup]
    4 | 5 => offer.offer(game, rng.choice(fishing_holes) else den).moves() + [:fish]
    else => offer.offer(game, rng.choice(holes) else den).moves()
  }
}

// Makes those of some moves that are allowed, over and over, until the winter is over.
fn dawdle(edit game: Game, edit moves: List<Move>, routine: [Move]) {
  while game.is_under_way() {
    for move in routine {
      _ = game.play(move) catch _ { continue }
      moves.push(move)
    }
  }
}

// The moves to spring and to each ending in the first fjord, on each day that it can be found on by
// following a game that's won and then staying put. They're keyed by the ending and its day.
pub fn finished_games(has_bear: Bool = false) -> Map<(Ending?, Int), List<Move>> {
  all_moves = won(1, has_bear: has_bear)
  var found = Map<(Ending?, Int), List<Move>>()
  var so_far = Game(Fjord.from_seed(1), has_bear: has_bear)
  var routines: List<List<Move>> = [[:fish, :sleep], [:sleep]]

  // A swim for Cradle leaves scent where the seal will sleep, whether or not it gets there.
  if has_bear { routines.push([:swim(1), :sleep]) }
  for count, move in all_moves {
    for routine in routines {
      var game = copy so_far, moves: List<Move> = all_moves[..count]
      dawdle(edit game, edit moves, routine)
      found[(game.ending, game.day)] = moves
    }

    _ = so_far.play(move) catch _ { panic("a move was refused") }
  }

  found
}

pub fn needs_bear(ending: Ending?) -> Bool { ending is some(:mother_caught | :young_caught) }

// One of those games, for spring or for an ending. It has the bear only if the ending needs it.
pub fn finished_by(ending: Ending?) -> List<Move> {
  for (how, _), moves in finished_games(has_bear: needs_bear(ending)) {
    if how == ending { return moves }
  }

  panic("no game ended that way")
}
