import ./bedtime { bedtime }
import ./game { Game, Move, Refusal }
import ./helpers { bank, far, near, played }
import ./offer { Press, Quote }

fn hunted(moves: [Move]) -> Game { played(moves, has_bear: true) }

// The scent at the den, Near, Bank and Far.
fn scents(game: Game) -> List<Int> { [den, near, bank, far].map(hole => Int(game.scent(hole))) }

const fishing_day: List<Move> = [:swim(bank), :fish, :swim(den), :sleep]

test "arriving, turning back and fishing each leave scent, but never at the den" {
  expect scents(hunted([:swim(near), :swim(bank)])) == [0, 1, 1, 0]
  expect scents(hunted([:swim(near), :swim(far)])) == [0, 2, 0, 0]
  expect scents(hunted([:swim(bank), :fish, :swim(den), :swim(far)])) == [0, 0, 2, 0]
}

test "the pup doubles the scent while it's along" {
  outing: List<Move> = [:sleep, :take_pup, :swim(near), :swim(far)]
  expect scents(hunted(outing)) == [0, 4, 0, 0]
  expect scents(hunted(outing + [:swim(den), :leave_pup, :swim(near)])) == [0, 5, 0, 0]
}

test "the bear goes to the most scent before it fades, and waking adds none" {
  game = hunted([:swim(bank), :fish, :swim(near), :sleep])
  expect game.bear_hole() == bank and scents(game) == [0, 0, 1, 0]

  later = hunted([:swim(bank), :fish, :swim(near), :sleep, :sleep])
  expect later.bear_hole() == bank and scents(later) == [0, 0, 0, 0]
  expect later.after([:sleep]) is some(third) and third.bear_hole() is none
}

test "of equal scents, the bear takes the hole that was come up in last" {
  expect hunted([:swim(near), :swim(bank), :swim(den), :sleep]).bear_hole() == bank
  expect hunted([:swim(bank), :swim(near), :swim(den), :sleep]).bear_hole() == near
}

test "a gale blows the scent away before the bear can follow it" {
  evening = hunted(fishing_day + [:sleep, :swim(near), :swim(den), :sleep, :swim(bank), :fish])
  expect evening.day == 4 and evening.bear_hole() == near and evening.scent(bank) == 2
  morning = evening.after([:sleep]) else panic("the night was refused")
  expect morning.bear_hole() is none and scents(morning) == [0, 0, 0, 0]
}

test "no seal sets out for the bear's hole, and the bear doesn't keep it open" {
  var game = hunted(fishing_day)
  expect game.play(:swim(bank)) fails Refusal.bear_there
  expect offer.offer(game, bank) == :bear_there
  for quote in [none, some(Quote { hole: bank, cost: 0 })] {
    expect offer.press(game, bank, quote) == Press {}
  }

  _ = game.play(:sleep)
  expect game.bear_hole() == bank and game.sea.holes[bank].ice == 1
}

test "the bear is blamed for a hole only if it would be in reach without the bear" {
  game = hunted(fishing_day)
  expect offer.offer(game, far) is :attempt(_, 4) and offer.is_cut_off_by_bear(game, far)
  expect not offer.is_cut_off_by_bear(game, near)

  // The pup couldn't get there in any case.
  expect not offer.is_cut_off_by_bear(hunted(fishing_day + [:take_pup]), far)
}

test "she can't go home to sleep if the bear lies on the only way" {
  away: List<Move> = [:swim(bank), :fish, :swim(far), :sleep]
  expect bedtime(played(away)) == [:swim(bank), :swim(den), :sleep]
  expect bedtime(hunted(away)) == [:sleep] and offer.is_cut_off_by_bear(hunted(away), den)
}

test "a seal that sleeps where the bear goes is caught, unless it starves that night" {
  expect hunted([:swim(near), :sleep]).ending == :mother_caught
  expect hunted([:sleep, :take_pup, :swim(near), :sleep]).ending == :mother_caught

  starved = hunted([:sleep, :sleep, :swim(near), :sleep])
  expect starved.ending == :mother_starved and starved.bear_hole() == near
}

test "a hole that shuts loses its scent before the bear chooses" {
  game = helpers.bear_on_the_last_step()
  expect game.bear_hole() == 1 and game.scent(1) == 8 - 5 and game.sea.holes[1].ice == 4
  morning = game.after([:sleep]) else panic("the night was refused")
  expect not morning.sea.is_open(1) and morning.scent(1) == 0 and morning.bear_hole() == 4
}

test "a game without the bear has no scent" {
  game = played(fishing_day)
  expect game.bear_hole() is none and scents(game) == [0, 0, 0, 0]
}
