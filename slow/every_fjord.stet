// Wins every fjord that the page can draw, with the bear and without, and lists any that it
// couldn't.
import parallel
import ../site/src/rules/fjord { Fjord, first_seed, last_bear_seed, last_seed }
import ../site/src/rules/solver

const batch_size = 50_000

fn main() -> u8 {
  unwon = count_unwon(last_bear_seed, true) + count_unwon(last_seed, false)
  if unwon == 0 { 0 } else { 1 }
}

fn count_unwon(last: Int, has_bear: Bool) -> Int {
  how = if has_bear { "with the bear" } else { "without the bear" }
  var unwon = 0
  for first in first_seed..=last by batch_size {
    seeds = List.filled_by(min(batch_size, last + 1 - first), i => first + i)
    wins = parallel.map(seeds, seed => solver.can_win(Fjord.from_seed(seed), has_bear: has_bear))
    for i, is_won in wins {
      if is_won { continue }
      Console.print("No way was found to win fjord {seeds[i]} {how}.")
      unwon += 1
    }

    Log.line("tried up to fjord {first + seeds.size - 1}")
  }

  Console.print("Won {last + 1 - first_seed - unwon} fjords {how}, and failed in {unwon}.")
  unwon
}
