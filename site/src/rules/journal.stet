// A game is saved as its seed, its moves and whether it has the bear, and played again from the
// start when it's loaded. So even a save that was edited by hand can't lead to a game that breaks a
// rule.
import json { Json }
import ./fjord { Fjord }
import ./game { Game, Move, after_each, lone_days }

// The moves that came from one press, which Undo takes back together.
pub data Turn { moves: List<Move> }

pub data Journal { seed: Int, has_bear: Bool = false, turns: List<Turn> = [] }
pub Journal is Json

// The game after all of the turns, or none if one of them would be refused.
spec fn replayed(start: Game, turns: [Turn]) -> Game? {
  last = turns.last() else return start
  after_each(try replayed(start, turns[..turns.size - 1]), last.moves)
}

// The game after the first `count` turns in the journal's fjord.
spec fn Journal.first_turns(self, count: Int) -> Game? {
  replayed(try first_morning(@seed, @has_bear), @turns[..count])
}

spec fn Journal.whole_game(self) -> Game? { @first_turns(@turns.size) }

// If all of the turns can be played, so can the first few.
proof fn Journal.earlier_turns_play(self, count: Int) {
  require 0 <= count
  decreases max(@turns.size - count, 0)
  claim if count <= @turns.size and @whole_game() is not none { @first_turns(count) is not none }

  if count < @turns.size { @earlier_turns_play(count + 1) }
}

fn first_morning(seed: Int, has_bear: Bool) -> Game? {
  Game(Fjord.from_seed(seed), has_bear: has_bear)
}

pub fn Journal.game(self) -> Game {
  claim if @whole_game() is some(game) { result == game }

  (game, count) = @replay()
  proof @earlier_turns_play(count + 1)
  game
}

// Returns the game, and how many turns could be played before one was refused.
fn Journal.replay(self) -> (Game, Int) {
  claim 0 <= result.1 <= @turns.size
  claim @first_turns(result.1) == some(result.0)
  claim result.1 == @turns.size or @first_turns(result.1 + 1) is none

  var game = Game(Fjord.from_seed(@seed), has_bear: @has_bear)
  spec start = game
  for count, turn in @turns {
    invariant replayed(start, @turns[..count]) == some(game)

    game = game.after(turn.moves) else return (game, count)
  }

  (game, @turns.size)
}

fn Journal.drop_refused_turns(edit self) {
  claim @seed == old @seed and @has_bear == old @has_bear and @whole_game() is not none
  claim @turns.size <= (old @turns).size and @turns == (old @turns)[..@turns.size]
  claim @turns.size == (old @turns).size or (old self).first_turns(@turns.size + 1) is none
  claim if (old self).whole_game() is not none { self == old self }

  count = @replay().1
  proof @earlier_turns_play(count + 1)
  @turns.truncate(count)
}

// The saved game becomes the one that the moves lead to, which is the one that was forecast.
pub fn Journal.record(edit self, moves: [Move]) {
  claim @seed == old @seed and @has_bear == old @has_bear and @whole_game() is not none
  claim if (old self).whole_game() is some(was) {
    if after_each(was, moves) is some(now) {
      @whole_game() == some(now) and @turns == old @turns + [Turn { moves }]
    } else {
      self == old self
    }
  }

  @drop_refused_turns()
  spec before = self
  @turns.push(Turn { moves })
  @drop_refused_turns()

  // Only the new turn can have been dropped, since the ones before it had all been played.
  prove @turns.size >= before.turns.size by {
    if @turns.size < before.turns.size { before.earlier_turns_play(@turns.size + 1) }
  }
}

pub fn Journal.undo(edit self) {
  claim @seed == old @seed and @has_bear == old @has_bear
  claim if (old self).whole_game() is not none {
    @turns == (old @turns)[..max((old @turns).size - 1, 0)]
  }

  @drop_refused_turns()
  _ = @turns.pop()
}

// Goes back to the start of the day that led to the latest night, `nights` times over. In the young
// seal's winter, it goes no further back than the first morning.
pub fn Journal.rewind(edit self, nights: Int) {
  claim @seed == old @seed and @has_bear == old @has_bear

  @drop_refused_turns()

  var left = nights
  while @turns.last() is some(turn) and not turn.moves.has(:set_out) {
    if turn.moves.has(:sleep) {
      if left == 0 { return }
      left -= 1
    }

    _ = @turns.pop()
  }
}

// Goes back from the young seal's winter to spring, and then by some nights of its mother's.
pub fn Journal.rewind_past_summer(edit self, nights: Int) {
  claim @seed == old @seed and @has_bear == old @has_bear

  // `rewind` stops at the turn in which the young seal set out, so that one is undone by itself.
  @rewind(lone_days)
  @undo()
  @rewind(nights)
}
