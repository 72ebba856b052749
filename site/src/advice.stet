// The one thing that the player most needs to hear just now.
import ./endings
import ./rules/bedtime { bedtime }
import ./rules/fat
import ./rules/forecast
import ./rules/game { Game, Loss, breath_per_swim, mother_breath }
import ./rules/sea { den }
import ./rules/sight

pub data Advice { text: Text, is_urgent: Bool = false }

pub fn advice(game: Game) -> Advice {
  // A player who dives as advised still has a button that ends the day safely.
  claim if result.text == ask_for_dive {
    game.after([:fish]) is some(fed)
      and (is_safe(fed.after(bedtime(fed))) or is_safe(fed.after([:sleep])))
  }

  morning = usual_morning(game)
  if morning.loss() is some(loss) {
    return Advice { text: endings.tonight(loss), is_urgent: true }
  }

  if game.after([:fish]) is some(fed) {
    loss = loss_by_every_button(fed) else return Advice { text: ask_for_dive }
    return Advice {
      text: "After a dive {endings.after_a_dive(loss)}. Ending the day then would lose the game.",
      is_urgent: true,
    }
  }

  if fishing_hole_at_risk(game, morning) is some(name) {
    return Advice { text: "{name} has fish under it, and will shut tonight unless it's scraped." }
  }

  Advice { text: if game.season == :alone { for_young_seal } else { for_mother(game) } }
}

spec fn is_safe(morning: Game?) -> Bool {
  morning is some(game) and (game.ending is none or game.ending == :survived)
}

const ask_for_dive = "There are fish below. Press this hole again to dive."

const for_young_seal =
  "Gold routes cost half. A hole with a ? is new, and has to be within half a breath."

// The game as it would be if the day ended now in the usual way.
fn usual_morning(game: Game) -> Game { game.after(bedtime(game)) else game }

// How the game would be lost, if each of the buttons that end the day would lose it.
fn loss_by_every_button(game: Game) -> Loss? {
  if game.after(bedtime(game)) is some(morning) and morning.loss() is none { return none }
  (game.after([:sleep]) else panic("a seal can always sleep where it is")).loss()
}

fn fishing_hole_at_risk(game: Game, morning: Game) -> Text? {
  // The bear's hole can't be scraped, so there's nothing to advise.
  hole = try forecast.holes_lost(game, morning).first_where(lost => {
    game.sea.ground_under(lost) is not none and game.bear_hole() != lost
  })

  game.sea.holes[hole].name
}

fn for_mother(game: Game) -> Text {
  if game.day == 1 { return for_first_day(game) }
  if game.is_pup_along {
    gain = min(breath_per_swim, mother_breath - game.pup.breath)
    growth = if gain == 0 { "It can't grow any more." } else { "A swim together adds {gain} m." }
    return "The dashed circle is the pup's breath now. {growth}"
  }

  if game.mother_fat <= 5 {
    return "She's getting thin, and a thin mother has no milk. Find fish."
  }

  if game.routes.is_empty() {
    if is_bear_nearest(game) {
      return "The pup can swim now, but the bear is at the nearest hole."
    }

    return "The pup can swim now. Take it from the den to the nearest hole."
  }

  if sight.grounds_on_map(game) < 2 {
    return "Next winter the pup will need two fishing grounds or more. Show it the way to them."
  }

  "Every hole and route that you show the pup will make its first winter easier."
}

fn is_bear_nearest(game: Game) -> Bool {
  hole = game.bear_hole() else return false
  for other in 1..game.sea.holes.size {
    if game.sea.is_open(other) and game.sea.gap(den, other) < game.sea.gap(den, hole) {
      return false
    }
  }

  true
}

fn for_first_day(game: Game) -> Text {
  if game.mother_fat < fat.most_fat {
    "Press a hole on a green fishing ground to swim there. Its number is the strength it takes."
  } else {
    "Scrape a few more holes clear by visiting them, and then go home to nurse the pup."
  }
}
