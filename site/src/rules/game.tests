import ./helpers { bank, crack, far, near, played, spring }

fn refusal(moves: [Move], move: Move) -> Refusal? {
  var game = played(moves)
  _ = game.play(move) catch reason { return reason }
  none
}

const fishing_day: List<Move> = [:swim(bank), :fish, :swim(den), :sleep]

test "a swim costs one strength for each 60 meters begun, and one for each step of ice" {
  expect played([:swim(near)]).strength == 30 - 2 - 1
  expect played([:swim(near), :swim(bank)]).strength == 27 - 2 - 2
  expect played([:swim(near), :swim(den), :swim(near)]).strength == 27 - 2 - 2
}

test "she turns back from a hole beyond her breath, and pays for the swim" {
  game = played([:swim(far)])
  expect game.mother.at == den and game.strength == 26 and not game.sea.holes[far].is_attended
}

test "she eats until she's full, and leaves the rest" {
  game = played([:swim(bank), :fish])
  expect (game.mother_fat, game.sea.grounds[0].fish, game.strength) == (12, 2, 21)
}

test "the pup is nursed only on a night that they spend together" {
  home = played(fishing_day)
  expect (home.mother_fat, home.pup_fat, home.day, home.strength) == (7, 6, 2, 30)
  away = played([:swim(bank), :fish, :sleep])
  expect (away.mother_fat, away.pup_fat) == (10, 3)
}

test "a swim together teaches the pup a hole and a route, and stretches its lungs" {
  game = played(fishing_day + [:take_pup, :swim(near), :swim(den)])
  expect game.pup.known == [den, near] and game.routes == [Route { low: den, high: near }]
  expect game.pup.breath == 100 + 3 + 2 * 4 and game.strength == 30 - (3 + 2) - 3
}

test "the pup learns nothing of a hole that it turns back from, or that she visits alone" {
  game = played(fishing_day + [:take_pup, :swim(bank)])
  expect game.mother.at == den and game.pup.known == [den] and game.routes.is_empty()
  expect game.pup.breath == 100 + 3 + 4
}

test "a night out on the ice costs the pup more than one in the den" {
  outing: List<Move> = fishing_day + [:take_pup, :swim(near)]
  out = played(outing + [:sleep])
  expect out.pup_fat == 6 - 3 + 2 and out.is_pup_along
  home = played(outing + [:swim(den), :sleep])
  expect home.pup_fat == 6 - 2 + 2 and not home.is_pup_along
}

test "a gale drives the holes apart and opens a crack, which she has yet to learn" {
  three_days = fishing_day + fishing_day + fishing_day
  expect played(three_days).sea.spread == 3 and played(three_days).sea.holes.size == 4
  game = played(three_days + fishing_day)
  expect game.sea.spread == 8 and game.sea.is_open(crack) and not game.mother.knows(crack)
  expect game.after([:swim(crack)])?.mother.at == crack
}

test "moves that make no sense are refused" {
  expect refusal([], :swim(den)) == :no_such_swim and refusal([], :swim(-1)) == :no_such_swim
  expect refusal([], :fish) == :no_fish and refusal([:swim(bank), :fish], :fish) == :too_full
  expect refusal([], :take_pup) == :pup_too_young
  expect refusal([:sleep, :swim(near)], :take_pup) == :not_at_den
  expect refusal([:sleep, :take_pup, :swim(near)], :leave_pup) == :not_at_den
  expect refusal([:swim(near), :sleep, :sleep, :sleep], :swim(bank)) == :frozen_shut
  expect refusal(List.filled(7, Move.swim(far)), :swim(near)) == :too_tired
}

test "the winter ends when either seal starves" {
  hungry = List.filled(2, Move.sleep)
  expect played(hungry).ending is none and played(hungry + [:sleep]).ending == :mother_starved
  expect refusal(hungry + [:sleep], :sleep) == :not_now
  expect played([:swim(bank), :fish] + List.filled(4, Move.sleep)).ending == :pup_starved
}

test "the winter ends when the den's hole shuts with the pup inside" {
  var fjord = helpers.straight_fjord()
  fjord.grounds[0].fish = 8

  // She wakes in the den on the third day, so it's only unattended from the fourth.
  var moves = fishing_day + fishing_day + [:swim(bank)]
  for _ in 0..5 { moves.extend([:fish, :sleep]) }
  game = Game(fjord).after(moves) else panic("a move was refused")
  expect game.ending is none and game.sea.holes[den].ice == 4
  expect game.after([:fish, :sleep])?.ending == :den_frozen
}

test "spring comes after sixteen nights, and then there's nothing to do but set out" {
  game = spring(lessons: 2)
  expect game.season == :spring and game.ending is none and game.sea.spread == 28
  expect game.after([:sleep]) is none and game.after([:swim(1)]) is none
  expect refusal([], :set_out) == :not_now
}

test "the young seal sets out with just what it learned" {
  game = spring(lessons: 2).after([:set_out]) else panic("it didn't set out")
  expect (game.day, game.strength, game.sea.spread) == (1, 20, 0)
  expect game.pup.known == [den, 1]
    and game.pup.breath == 100 + 16 * 3 + 4 * 4
    and game.pup_fat == 12

  // The practiced route costs half. The others are as short, but it has to keep half its breath.
  expect game.after([:swim(1)])?.strength == 19
  expect game.after([:swim(2)])?.pup.at == den
  expect game.after([:take_pup]) is none
}

test "a young seal that doesn't fish starves" {
  game = spring(lessons: 2).after([:set_out, :sleep, :sleep]) else panic("a move was refused")
  expect game.ending is none and game.after([:sleep])?.ending == :young_starved
}

test "in its first winter a night burns four fat, and the ice drifts faster" {
  game = spring(lessons: 2).after([:set_out, :sleep]) else panic("a move was refused")
  expect (game.pup_fat, game.sea.spread, game.strength) == (8, 3, 20)
  expect game.pup.breath == spring(lessons: 2).pup.breath
}

test "the summer adds four fat" {
  thin = spring(last_nights_away: 5)
  expect thin.pup_fat == 12 - 5 and thin.after([:set_out])?.pup_fat == 11
}
