import ./rules/game { Move }
import ./rules/helpers { bank, near, played }

fn heard_after(moves: [Move]) -> Text {
  game = played(moves)
  advice(game, game.after(offer.bedtime(game)) else game).text
}

test "the advice leads a new player through the first days" {
  fed: List<Move> = [:swim(bank), :fish]
  second_day = fed + [:swim(0), :sleep]
  expect heard_after([]).starts_with("Press a hole on a green fishing ground")
  expect heard_after([:swim(bank)]).starts_with("There are fish below.")
  expect heard_after(fed).starts_with("Scrape a few more holes")
  expect heard_after(second_day).starts_with("The pup can swim now.")
  expect heard_after(second_day + [:take_pup]).starts_with("The dashed circle is the pup's")
  expect heard_after(second_day + [:take_pup, :swim(near), :swim(0), :leave_pup])
    .starts_with("Next winter")
  expect heard_after([:sleep]).starts_with("She's getting thin")
}

test "the advice warns of a fishing hole that's about to shut" {
  expect heard_after([:swim(near), :sleep, :sleep]).starts_with("Bank has fish under it")
}
