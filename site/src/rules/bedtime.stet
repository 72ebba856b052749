// The moves that the first of the buttons that end the day makes.
import ./game { Game, Move, after_each }
import ./offer { offer }
import ./sea { den }
import ./sequences

// The usual way to end the day. The mother swims home first if she can, and the young seal has no
// den to go to.
pub fn bedtime(game: Game) -> List<Move> {
  claim ends_the_day(result)
  claim if after_each(game, result) is not none { not sequences.turns_back(game, result) }

  if game.season == :nursing and offer(game, den) is :travel(home) and home.cost <= game.strength {
    return home.moves() + [:sleep]
  }

  [:sleep]
}

// Any number of swims, and then sleep.
pub spec fn ends_the_day(moves: [Move]) -> Bool {
  moves.last() == :sleep and moves[..moves.size - 1].all(move => move is :swim(_))
}
