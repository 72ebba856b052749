// What the page says of a way to end the day. It's proved to be the morning that the way leads to.
import ./bedtime { ends_the_day }
import ./fat { Fat }
import ./game { Ending, Game, Move, after_each }
import ./rulebook
import ./sea { den }
import ./sight

pub type Feeding = nursed | left_alone | no_fat_to_spare | weaned

// `lost` has the holes in sight that will shut, and `bear_hole` is none if the bear will be away.
pub data Forecast {
  ending: Ending?,
  mother_fat: Fat,
  pup_fat: Fat,
  feeding: Feeding,
  is_cold: Bool,
  lost: List<Int>,
  bear_hole: Int?,
}

// The result is none if the moves would be refused.
pub fn forecast(game: Game, moves: [Move]) -> Forecast? {
  proved require ends_the_day(moves)
  spec swims = moves[..moves.size - 1]
  claim (result is none) == (after_each(game, moves) is none)
  claim if result is some(said) and after_each(game, moves) is some(morning) {
    after_each(game, swims) is some(evening) and comes_true(said, game, evening, morning)
  }

  claim if result is some(said) and after_each(game, moves) is some(morning) {
    gives_fair_warning(said, game, morning)
  }

  morning = try game.after(moves)
  proof game.swims_take_no_time(swims)
  Forecast {
    ending: morning.ending,
    mother_fat: morning.mother_fat,
    pup_fat: morning.pup_fat,
    feeding: feeding(game, morning),
    is_cold: game.season == :nursing and morning.pup.at != den,
    lost: holes_lost(game, morning),
    bear_hole: morning.bear_hole(),
  }
}

// The holes in sight that are open in one game and have shut in a later one.
pub fn holes_lost(game: Game, later: Game) -> List<Int> {
  claim every hole: Int { result.has(hole) == is_seen_to_shut(game, later, hole) }

  var lost = List<Int>()
  for hole in 0..game.sea.holes.size {
    if game.sea.is_open(hole) and not later.sea.is_open(hole) and sight.is_in_sight(game, hole) {
      lost.push(hole)
    }
  }

  lost
}

spec fn is_seen_to_shut(game: Game, later: Game, hole: Int) -> Bool {
  game.sea.is_open(hole) and not later.sea.is_open(hole) and sight.can_see(game, hole)
}

// The holes that will shut whichever of some forecasts comes true.
pub fn lost_in_all(forecasts: [Forecast]) -> List<Int> {
  claim every hole: Int {
    result.has(hole) == (forecasts.size > 0 and every said in forecasts { said.lost.has(hole) })
  }

  first = forecasts.first() else return []
  first.lost.filter(hole => forecasts.all(said => said.lost.has(hole)))
}

fn feeding(game: Game, morning: Game) -> Feeding {
  if game.season == :alone { return :weaned }
  if morning.mother.at != morning.pup.at { return :left_alone }

  // If she has lost only what she burned, none of it went to milk.
  is_dry = morning.mother_fat == fat.burned(game.mother_fat, fat.mother_burn)
  if is_dry { :no_fat_to_spare } else { :nursed }
}

// `game` is when the forecast is read, and `evening` is after the swims, as the seals fall asleep.
spec fn comes_true(said: Forecast, game: Game, evening: Game, morning: Game) -> Bool {
  is_nursing = game.season == :nursing
  got_milk = morning.pup_fat > rulebook.unfed_pup_fat(evening)
  (said.ending == morning.ending and said.bear_hole == morning.bear?.at)
    and (said.mother_fat == morning.mother_fat and said.pup_fat == morning.pup_fat)
    and said.is_cold == (is_nursing and evening.pup.at != den)
    and game.is_gale_tonight() == (morning.sea.spread == game.sea.spread + 5)
    and (every hole: Int { said.lost.has(hole) == is_seen_to_shut(game, morning, hole) })
    and match said.feeding {
      :weaned => not is_nursing
      :nursed => is_nursing and got_milk
      :left_alone =>
        is_nursing and not got_milk and evening.pup.at == den and evening.mother.at != den
      :no_fat_to_spare => is_nursing and not got_milk and evening.mother_fat < 6
    }
}

// No seal starves, is shut in or is caught unless the forecast said so, and it never raises a false
// alarm.
spec fn gives_fair_warning(said: Forecast, game: Game, morning: Game) -> Bool {
  are_safe = morning.pup_fat > 0
    and morning.sea.is_open(morning.pup.at)
    and morning.bear?.at != morning.pup.at
    and (game.season == :alone
      or (morning.mother_fat > 0 and morning.bear?.at != morning.mother.at))
  are_safe == (said.ending is none or said.ending == :survived)
}
