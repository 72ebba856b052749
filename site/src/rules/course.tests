import ./fjord { Fjord }
import ./helpers { bank, far, near, played }
import ./sea { den }

test "a hole beyond her breath is reached by way of another" {
  expect cheapest(played([]), far) == Course { holes: [bank, far], cost: (4 + 2) + 4 }
  expect cheapest(played([]), den) == Course { holes: [], cost: 0 }
}

test "with the pup along, the course keeps to the pup's breath" {
  game = played([:sleep, :take_pup])
  expect cheapest(game, near)?.holes == [near] and cheapest(game, bank) is none
}

test "a course costs what it says, and no swim with one stop is cheaper" (seed: u16, pick: u8) {
  game = Game(Fjord.from_seed(seed))
  to = Int(pick) % game.sea.holes.size
  course = cheapest(game, to) else panic("every hole can be reached on the first day")
  arrived = game.after(course.moves()) else panic("the course was refused")
  expect arrived.mother.at == to and game.strength - arrived.strength == course.cost

  for stop in 0..game.sea.holes.size {
    other = game.after([:swim(stop), :swim(to)]) else continue
    if other.mother.at == to { expect other.strength <= arrived.strength }
  }
}
