// The sentences that tell the player what a press would do, and what it did.
import ./rules/forecast { Forecast }
import ./rules/game { Event, Game, Refusal, first_swim_day }
import ./rules/meal { Meal }
import ./rules/offer { Press }
import ./rules/sea { den }
import ./rules/seal { Swim }
import ./rules/sight

const bear_there = "The bear lies at this hole, so no seal can use it today."

fn place(game: Game, hole: Int) -> Text {
  if hole == den { "the den" } else { game.sea.holes[hole].name }
}

// Names some holes, as in "Anvil, Raven and Sigh".
pub fn listed(game: Game, holes: [Int]) -> Text {
  names = holes.map(hole => game.sea.holes[hole].name)
  last = names.last() else return ""
  if names.size == 1 { last } else { "{names[..names.size - 1].join(", ")} and {last}" }
}

fn leader(game: Game) -> Str {
  if game.season == :alone { "It" } else { "She" }
}

fn swimmers(game: Game) -> Str {
  if game.is_pup_along { "They" } else { leader(game) }
}

fn hole_state(game: Game, hole: Int) -> Text {
  state = game.sea.holes[hole]
  if not state.is_open() { return "frozen shut" }

  var parts: List<Text> = [Int(state.ice).with_noun("step", "steps") + " of ice"]
  if state.shuts_tonight() { parts.push("shuts tonight") }
  if game.sea.ground_under(hole) is some(ground) {
    parts.push("{game.sea.grounds[ground].fish} fish")
  }

  if game.scent(hole) > 0 { parts.push("{game.scent(hole)} scent") }
  if not game.leader().knows(hole) { parts.push("never visited") }
  parts.join(", ")
}

pub fn prospect(game: Game, hole: Int) -> Text {
  offered = offer.offer(game, hole)
  price = "{offered.cost()} strength"
    + (if offered.cost() > game.strength { ", and only {game.strength} is left." } else { "." })

  outlook = match offered {
    :out_of_sight => return "That hole is out of sight."
    :here => "{leader(game)} is here."
    :shut => "It won't open again this winter."
    :bear_there => bear_there
    :travel(course) if offer.is_cut_off_by_bear(game, hole) =>
      "The bear is in the way. {the_way(game, course.holes)} takes {price}"
    :travel(course) => "{the_way(game, course.holes)} takes {price}"
    :attempt(swim, _) => "{why_too_far(game, swim)} Trying and turning back takes {price}"
  }

  "{game.sea.holes[hole].name}: {hole_state(game, hole)}. {outlook}"
}

fn the_way(game: Game, holes: [Int]) -> Text {
  if holes is [only] { return "The {game.sea.gap(game.leader().at, only)} m swim" }
  "Going by {listed(game, holes[..holes.size - 1])}"
}

fn why_too_far(game: Game, swim: Swim) -> Text {
  if offer.is_cut_off_by_bear(game, swim.to) {
    "It's {swim.gap} m, too far for one swim, and the bear is in the way."
  } else if swim.gap <= game.breath() {
    "It's {swim.gap} m, and a strange hole has to be within half a breath."
  } else if game.is_pup_along {
    "It's {swim.gap} m, and the pup's breath lasts {game.breath()} m."
  } else {
    "It's {swim.gap} m, and a breath lasts {game.breath()} m."
  }
}

// Tells of one move, which took the game from `was` to `now`.
pub fn report(was: Game, event: Event, now: Game) -> Text {
  match event {
    :swam(swim, scraped) => swim_report(was, swim, scraped)
    :fished(count) => "{leader(was)} caught {count} fish."
    :pup_joined => "The pup slipped into the water after her."
    :pup_stayed => "The pup hauled out into the den."
    :slept => night_report(was, now)
    :set_out => "The sea has frozen again, and the young seal is back where it was born."
  }
}

fn swim_report(was: Game, swim: Swim, scraped: Int) -> Text {
  if swim.outcome is :turns_back(after) {
    return "{swimmers(was)} turned back after {after} m, while there was breath to spare."
  }

  var text = "{swimmers(was)} came up at {place(was, swim.to)}"
  if scraped > 0 {
    text.add(" and scraped away {scraped.with_noun("step", "steps")} of ice")
  }

  is_pup_there = was.is_pup_along or was.season == :alone
  text + (if is_pup_there and not was.pup.knows(swim.to) { ". It's new to the map!" } else { "." })
}

fn night_report(was: Game, now: Game) -> Text {
  if now.season == :spring or now.ending == :survived {
    return "The sun is back, and the long winter is over."
  }

  var text = if now.sea.holes.size > was.sea.holes.size {
    "A gale drove the floes apart, and opened a crack called {place(now, now.sea.holes.size - 1)}."
  } else if now.bear_hole() is some(hole) {
    "The night passed, and the bear is at {place(now, hole)}."
  } else {
    "The night passed, and the ice crept in."
  }

  lost = forecast.holes_lost(was, now)
  if not lost.is_empty() { text.add(" {listed(was, lost)} froze shut.") }
  text
}

pub fn refusal(game: Game, reason: Refusal) -> Text {
  match reason {
    :not_now | :no_such_swim => "That can't be done now."
    :frozen_shut => "That hole has frozen shut."
    :bear_there => bear_there
    :too_tired => "{leader(game)} hasn't the strength for that today."
    :no_fish => "There are no fish here."
    :too_full => "{leader(game)} can't eat any more."
    :pup_too_young => "The pup is too young to swim until day {first_swim_day}."
    :not_at_den => "She has to be at the den for that."
  }
}

// What a press on a hole says in place of making a move. If this is none, its moves go to the
// rules, which may yet refuse them.
pub fn why_no_move(game: Game, hole: Int, pressed: Press) -> Text? {
  match offer.offer(game, hole) {
    :shut => refusal(game, :frozen_shut)
    :bear_there | :out_of_sight => prospect(game, hole)
    :attempt(_, _) if pressed.moves.is_empty() => prospect(game, hole)

    // The rules would only say that this way is too tiring, and not that the bear is to blame.
    :travel(_) if offer.is_cut_off_by_bear(game, hole) => prospect(game, hole)
    :here | :travel(_) | :attempt(_, _) => none
  }
}

// Why the "Fish" button offers no trip, if there are no fish under the leader.
pub fn why_no_trip(game: Game, meal: Meal) -> Text? {
  match meal {
    :dive | :trip(_) => none
    :too_full => refusal(game, :too_full)
    :out_of_reach => "{swimmers(game)} can get to no fish."
    :too_tiring(trip) =>
      "{refusal(game, :too_tired)} Fishing at {place(game, trip.hole)} would take {trip.cost()}."
  }
}

// The words on the button that starts afresh with the other choice.
pub fn bear_switch(game: Game) -> Str {
  if game.has_bear() { "Without the bear" } else { "Brave the bear" }
}

// The question that's asked before going back to an earlier morning.
pub fn going_back(game: Game, earlier: Game) -> Text {
  if game.season != :alone { return "Go back to day {earlier.day}?" }
  whose = if earlier.season == :alone { "its" } else { "its mother's" }
  "Go back to day {earlier.day} of {whose} winter?"
}

pub fn map_size(game: Game) -> Text {
  holes = Int(game.pup.known.size).with_noun("hole", "holes")
  routes = Int(game.routes.size).with_noun("route", "routes")
  owner = if game.season == :alone { "Its" } else { "Pup's" }
  "{owner} map: {holes}, {routes}, {sight.grounds_on_map(game)} of {game.sea.grounds.size} grounds"
}

pub fn fat_overnight(said: Forecast) -> Text {
  hunger = match said.feeding {
    :weaned => return "Its fat will be {said.pup_fat}."
    :nursed => ""
    :left_alone => " It will go unfed, alone in the den."
    :no_fat_to_spare => " It will go unfed, since she has no fat to spare."
  }

  cold = if said.is_cold { " It's colder out of the den." } else { "" }
  "Her fat will be {said.mother_fat}, and the pup's {said.pup_fat}.{hunger}{cold}"
}

pub fn bear_overnight(game: Game, said: Forecast) -> Text {
  hole = said.bear_hole else return "The bear will be away."
  "The bear will be at {place(game, hole)}."
}
