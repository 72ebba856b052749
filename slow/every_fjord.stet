// Wins every fjord that the page can draw, and lists any that it couldn't.
import parallel
import ../site/src/rules/fjord { Fjord, first_seed, last_seed }
import ../site/src/rules/solver

const batch_size = 50_000

fn main() -> u8 {
  var unwon = 0
  for first in first_seed..=last_seed by batch_size {
    seeds = List.filled_by(min(batch_size, last_seed + 1 - first), i => first + i)
    for i, is_won in parallel.map(seeds, seed => solver.can_win(Fjord.from_seed(seed))) {
      if is_won { continue }
      Console.print("No way was found to win fjord {seeds[i]}.")
      unwon += 1
    }

    Log.line("tried up to fjord {first + seeds.size - 1}")
  }

  Console.print("Won {last_seed + 1 - first_seed - unwon} fjords, and failed in {unwon}.")
  if unwon == 0 { 0 } else { 1 }
}
