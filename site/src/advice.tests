import ./rules/fjord { Fjord }
import ./rules/game { Move }
import ./rules/helpers { bank, near, played, won }

fn heard_after(moves: [Move], has_bear: Bool = false) -> Text {
  heard_in(played(moves, has_bear: has_bear))
}

fn heard_in(game: Game) -> Text { advice(game).text }

test "the advice leads a new player through the first days" {
  fed: List<Move> = [:swim(bank), :fish]
  second_day = fed + [:swim(0), :sleep]
  expect heard_after([]).starts_with("Press a hole on a green fishing ground")
  expect heard_after([:swim(bank)]).starts_with("There are fish below.")
  expect heard_after(fed).starts_with("Scrape a few more holes")
  expect heard_after(second_day).starts_with("The pup can swim now.")
  expect heard_after(second_day + [:take_pup]).starts_with("The dashed circle is the pup's")
  expect heard_after(second_day + [:take_pup, :swim(near), :swim(0), :leave_pup])
    .starts_with("Next winter")
  expect heard_after([:sleep]).starts_with("She's getting thin")
}

test "the advice warns of a fishing hole that's about to shut" {
  expect heard_after([:swim(near), :sleep, :sleep]).starts_with("Bank has fish under it")
}

test "the advice doesn't send the pup to the bear" {
  fed: List<Move> = [:swim(bank), :fish]
  expect heard_after(fed + [:swim(0), :sleep], has_bear: true).ends_with("to the nearest hole.")
  by_near: List<Move> = [:swim(near), :swim(0), :swim(near), :swim(0), :sleep]
  expect heard_after(fed + by_near, has_bear: true).ends_with("the bear is at the nearest hole.")
}

test "the advice doesn't ask for the bear's hole to be scraped" {
  game = helpers.bear_on_the_last_step()
  expect game.sea.holes[1].shuts_tonight() and game.bear_hole() == 1
  expect heard_in(game) == for_young_seal
  expect heard_in(game.without_bear()).contains("will shut tonight unless it's scraped")
}

test "the meters that the advice promises are what the next swim adds" {
  var promised = Set<Int>()
  for seed in 1..=6 {
    var now = Game(Fjord.from_seed(seed))
    for move in won(seed) {
      (said, breath) = (for_mother(now), now.pup.breath)
      _ = now.play(move)
      if move is :swim(_) and said.starts_with("The dashed circle") {
        added = now.pup.breath - breath
        expect said.ends_with(
          if added == 0 { "It can't grow any more." } else { "adds {added} m." }
        )
        promised.add(added)
      }
    }
  }

  expect promised.has(0) and promised.has(4) and promised.size > 2
}
