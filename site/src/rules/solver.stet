// Looks for a way to win a fjord. The page doesn't use it: it's for the tests and slow/. It knows
// what a good day looks like, so it needs far fewer tries than the tests' robot, which wanders.
import random { Rng }
import ./course
import ./fjord { Fjord }
import ./game { Game, Move, mother_breath }
import ./offer
import ./sea { den }

const most_attempts = 2_000

// A fjord's second hole is always near enough for the pup.
const nursery = 1

// Whether some moves were found that win both winters. They're played again from the start, so
// nothing rests on the search being right.
pub fn can_win(fjord: Fjord, has_bear: Bool = false) -> Bool {
  moves = winning_moves(fjord, has_bear) else return false
  after_presses(Game(fjord, has_bear: has_bear), moves)?.ending == :survived
}

// The rules accept swims that the page doesn't offer, such as one for a hole that's out of sight.
// So this is none unless each swim is just what one press on its hole would do.
fn after_presses(take game: Game, moves: [Move]) -> Game? {
  for move in moves {
    if move is :swim(to) and offer.press(game, to, none).moves != [move] { return none }
    _ = game.play(move) catch _ { return none }
  }

  game
}

pub fn winning_moves(fjord: Fjord, has_bear: Bool) -> List<Move>? {
  var rng = random.new(1)
  for attempt in 0..most_attempts {
    var game = Game(fjord, has_bear: has_bear), moves = List<Move>()
    while game.ending is none {
      // With many tries it always takes the day's best round, which in a hard fjord is a trap.
      round = best_round(game, 6 + 4 * (attempt % 6), edit rng)
      moves.extend(round.moves)
      game = round.game
    }

    if game.ending == :survived { return moves }
  }

  none
}

// A day's moves so far, and the game after them.
data Round { game: Game, moves: List<Move> = [] }

fn best_round(morning: Game, tries: Int, edit rng: Rng) -> Round {
  fishing_holes = List
    .filled_by(morning.sea.holes.size, hole => Int(hole))
    .filter(hole => morning.sea.is_open(hole) and morning.sea.ground_under(hole) is not none)

  var best: Round? = none, best_worth = Int.min_value()
  for _ in 0..tries {
    var round = Round { game: copy morning }
    round.imagine(fishing_holes, edit rng)
    value = worth(round.game, fishing_holes)
    if value > best_worth { (best, best_worth) = (round, value) }
  }

  best else panic("no round was tried")
}

// Fishes at a hole or two, perhaps with the pup, and then usually goes home.
fn Round.imagine(edit self, fishing_holes: [Int], edit rng: Rng) {
  if @game.season == :spring { return @try_move(:set_out) }

  if rng.chance(0.4) { @try_move(:take_pup) }
  @try_move(:fish)
  for _ in 0..1 + rng.below(2) {
    @try_course(rng.choice(fishing_holes) else den)
    @try_move(:fish)
  }

  if rng.chance(0.2) { @try_course(rng.below(@game.sea.holes.size)) }
  if @game.season == :nursing {
    if rng.chance(0.85) { @try_course(den) }
    if @game.mother.at == den and (@game.has_pup_swum or rng.chance(0.5)) { @give_lessons() }
  }

  if @game.has_bear() { @slip_away(edit rng) }
  @try_move(:sleep)
}

// Moves on to a hole nearby, if the bear would come to this one tonight.
fn Round.slip_away(edit self, edit rng: Rng) {
  here = @game.leader().at
  if @game.after([:sleep])?.bear_hole() != here { return }
  nearby = List
    .filled_by(@game.sea.holes.size, hole => Int(hole))
    .filter(hole => hole != here and @game.sea.gap(here, hole) <= @game.breath())
  @try_course(rng.choice(nearby) else den)
}

// Spends what's left of the day on the pup's lungs. A swim there and back takes about 6.
fn Round.give_lessons(edit self) {
  @try_move(:take_pup)
  for _ in 0..@game.strength / 6 {
    if not @game.is_pup_along or @game.pup.breath == mother_breath { return }
    @try_move(:swim(nursery))
    @try_move(:swim(den))
  }
}

fn Round.try_course(edit self, to: Int) {
  found = course.cheapest(@game, to) else return
  if found.cost > @game.strength { return }
  for move in found.moves() { @try_move(move) }
}

fn Round.try_move(edit self, move: Move) {
  _ = @game.play(move) catch _ { return }
  @moves.push(move)
}

// The young seal needs two fishing grounds, so those count for most.
fn worth(game: Game, fishing_holes: [Int]) -> Int {
  if game.ending is some(ending) {
    return if ending == :survived { 10_000 } else { -10_000 }
  }

  learned = fishing_holes.count(hole => game.pup.knows(hole))
  var total = 150 * min(learned, 2) + 20 * learned + 3 * min(game.pup.breath, 210)
  total += 12 * game.leader_fat() + 20 * min(game.leader_fat(), 4)
  total += 10 * game.pup_fat + 20 * min(game.pup_fat, 4)
  for i, hole in game.sea.holes {
    if not hole.is_open() { continue }
    weight = if i == den or fishing_holes.has(i) { 14 } else { 2 }
    total += weight * (14 - hole.ice * (hole.ice - 1) / 2)
  }

  total
}
