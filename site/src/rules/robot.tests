// A player for the tests. Each day it imagines some rounds at random, and swims the best one.
import random { Rng }
import ./course
import ./fjord { Fjord }
import ./game { Game, Move }
import ./sea { den }

// Plays until spring or an ending, and returns each day's moves.
pub fn play_season(edit game: Game, tries: Int, teaches: Bool = true) -> List<List<Move>> {
  var rng = random.new(1), days = List<List<Move>>()
  while game.is_under_way() {
    var best: List<Move> = [:sleep], best_worth = Int.min_value()
    for _ in 0..tries {
      moves = imagine_round(game, edit rng, teaches)
      value = worth(game.after(moves) else panic("an imagined move was refused"))
      if value > best_worth { (best, best_worth) = (moves, value) }
    }

    game = game.after(best) else panic("the best round was refused")
    days.push(best)
  }

  days
}

fn imagine_round(morning: Game, edit rng: Rng, teaches: Bool) -> List<Move> {
  var game = copy morning, moves = List<Move>()
  for _ in 0..1 + rng.below(6) {
    if teaches and rng.chance(0.4) { attempt(edit game, edit moves, :take_pup) }
    if rng.chance(0.8) { attempt(edit game, edit moves, :fish) }
    if rng.chance(0.2) and game.season == :nursing {
      attempt_course(edit game, edit moves, den)
      attempt(edit game, edit moves, :leave_pup)
    } else {
      here = game.leader().at
      nearby = List
        .filled_by(game.sea.holes.size, to => Int(to))
        .filter(to => game.sea.gap(here, to) <= game.breath())
      attempt_course(edit game, edit moves, rng.choice(nearby) else den)
    }
  }

  attempt(edit game, edit moves, :fish)
  if game.season == :nursing and rng.chance(0.8) { attempt_course(edit game, edit moves, den) }
  moves + [:sleep]
}

fn attempt_course(edit game: Game, edit moves: List<Move>, to: Int) {
  found = course.cheapest(game, to) else return attempt(edit game, edit moves, :swim(to))
  if found.cost > game.strength { return }
  for move in found.moves() { attempt(edit game, edit moves, move) }
}

fn attempt(edit game: Game, edit moves: List<Move>, move: Move) {
  _ = game.play(move) catch _ { return }
  moves.push(move)
}

fn worth(game: Game) -> Int {
  if game.ending is some(ending) {
    return if ending == :survived { 10_000 } else { -10_000 }
  }

  var total = 12 * game.leader_fat() + 8 * game.pup_fat + 20 * min(game.leader_fat(), 4)
  total += 20 * min(game.pup_fat, 4) + 6 * min(game.pup.breath, 200)
  for i, hole in game.sea.holes {
    if not hole.is_open() { continue }
    has_fish = game.sea.ground_under(i) is not none
    total += (if has_fish { 22 } else { 4 }) * (14 - hole.ice * (hole.ice - 1) / 2)
    if game.pup.knows(i) {
      total += if has_fish { 70 } else { 20 }
    }
  }

  total
}

fn play_both_winters(seed: Int, teaches: Bool) -> Game {
  var game = Game(Fjord.from_seed(seed))
  _ = play_season(edit game, 400, teaches)
  game = game.after([:set_out]) else panic("the robot didn't reach spring")
  _ = play_season(edit game, 400, teaches)
  game
}

test "both winters can be won, though not without losing holes" {
  set_time_limit(2m)
  game = play_both_winters(each(1..=8), true)
  expect game.ending == :survived and game.sea.open_count() < game.sea.holes.size
}

test "a pup that was never taken swimming doesn't live through its first winter" {
  expect play_both_winters(1, false).ending == :young_starved
}
