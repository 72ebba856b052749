import ./fjord { Fjord }
import ./helpers { bank, far, near, played }
import ./sea { den }

test "a hole beyond her breath is reached by way of another" {
  expect cheapest(played([]), far) == Course { holes: [bank, far], cost: (4 + 2) + 4 }
  expect cheapest(played([]), den) == Course { holes: [], cost: 0 }
}

test "with the pup along, the course keeps to the pup's breath" {
  game = played([:sleep, :take_pup])
  expect cheapest(game, near)?.holes == [near] and cheapest(game, bank) is none
}

test "a course costs what it says, and no swim with one stop is cheaper" (seed: u16, pick: u8) {
  game = Game(Fjord.from_seed(seed))
  to = Int(pick) % game.sea.holes.size
  course = cheapest(game, to) else panic("every hole can be reached on the first day")
  arrived = game.after(course.moves()) else panic("the course was refused")
  expect arrived.mother.at == to and game.strength - arrived.strength == course.cost

  for stop in 0..game.sea.holes.size {
    other = game.after([:swim(stop), :swim(to)]) else continue
    if other.mother.at == to { expect other.strength <= arrived.strength }
  }
}

// The least strength that gets to each hole, by trying every swim until none makes one cheaper.
fn plain_costs(game: Game) -> List<Int?> {
  var costs: List<Int?> = List.filled(game.sea.holes.size, none)
  costs[game.leader().at] = 0
  for _ in 0..costs.size {
    for from in game.leader().known {
      so_far = costs[from] else continue
      for to in 0..costs.size {
        cost = so_far + (leg_cost(game, from, to) else continue)
        costs[to] = min(cost, costs[to] else cost)
      }
    }
  }

  costs
}

test "all through both winters, a course is found if there is one, and none is cheaper" {
  set_time_limit(2m)
  seed = each(1..=4)
  var game = Game(Fjord.from_seed(seed))
  for move in helpers.won(seed) {
    for to, cost in plain_costs(game) { expect cheapest(game, to)?.cost == cost }
    _ = game.play(move)
  }
}
