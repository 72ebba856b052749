// A game is saved as its seed and its moves, and played again from the start when it's loaded. So
// even a save that was edited by hand can't lead to a game that breaks a rule.
import json { Json }
import ./fjord { Fjord }
import ./game { Game, Move }

// The moves that came from one press, which Undo takes back together.
pub data Turn { moves: List<Move> }

pub data Journal { seed: Int, turns: List<Turn> = [] }
pub Journal is Json

pub fn Journal.game(self) -> Game { @replay().0 }

// Returns the game, and how many turns could be played before one was refused.
fn Journal.replay(self) -> (Game, Int) {
  var game = Game(Fjord.from_seed(@seed))
  for count, turn in @turns { game = game.after(turn.moves) else return (game, count) }
  (game, @turns.size)
}

fn Journal.drop_refused_turns(edit self) { @turns.truncate(@replay().1) }

pub fn Journal.record(edit self, moves: [Move]) {
  @drop_refused_turns()
  @turns.push(Turn { moves })
  @drop_refused_turns()
}

pub fn Journal.undo(edit self) {
  @drop_refused_turns()
  _ = @turns.pop()
}

// Goes back to the start of the day that led to the latest night, `nights` times over. It stops at
// spring, which is as far back as the young seal can go.
pub fn Journal.rewind(edit self, nights: Int) {
  @drop_refused_turns()

  var left = nights
  while @turns.last() is some(turn) and not turn.moves.has(:set_out) {
    if turn.moves.has(:sleep) {
      if left == 0 { return }
      left -= 1
    }

    _ = @turns.pop()
  }
}
