// What the claims say of several moves in a row, such as those that one press makes.
import ./game { Game, Move, after_each }
import ./rulebook

// Whether any of some moves is a swim for a hole that's beyond the breath that the swimmers have
// when that swim starts, or that leaves them anywhere but in that hole.
pub spec fn turns_back(game: Game, moves: [Move]) -> Bool {
  last = moves.last() else return false
  earlier = moves[..moves.size - 1]
  turns_back(game, earlier)
    or (last is :swim(to)
      and after_each(game, earlier) is some(was)
      and after_each(game, moves) is some(now)
      and not (rulebook.arrives(was, was.leader().at, to) and now.leader().at == to))
}

// Whether the rules allow each of some moves, in the game that the ones before it lead to.
pub spec fn are_allowed(game: Game, moves: [Move]) -> Bool {
  last = moves.last() else return true
  earlier = moves[..moves.size - 1]
  are_allowed(game, earlier)
    and if after_each(game, earlier) is some(was) { rulebook.allows(was, last) }
}
