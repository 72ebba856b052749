// The one thing that the player most needs to hear just now.
import ./rules/fat
import ./rules/game { Ending, Game, breath_per_swim, mother_breath }
import ./rules/offer
import ./rules/sea { den }

pub data Advice { text: Text, is_urgent: Bool = false }

// `morning` is the game as it would be if the day ended now in the usual way.
pub fn advice(game: Game, morning: Game) -> Advice {
  // A player who dives as advised still has a button that ends the day safely.
  claim if result.text == ask_for_dive {
    game.after([:fish]) is some(fed)
      and (is_safe(fed.after(offer.bedtime(fed))) or is_safe(fed.after([:sleep])))
  }

  if morning.ending is some(ending) and danger(ending) is some(text) {
    return Advice { text, is_urgent: true }
  }

  if game.after([:fish]) is some(fed) {
    loss = loss_by_every_button(fed) else return Advice { text: ask_for_dive }
    return Advice {
      text: "After a dive {loss}. Ending the day then would lose the game.",
      is_urgent: true,
    }
  }

  if fishing_hole_at_risk(game, morning) is some(name) {
    return Advice { text: "{name} has fish under it, and will shut tonight unless it's scraped." }
  }

  Advice { text: if game.season == :alone { for_young_seal } else { for_mother(game) } }
}

spec fn is_safe(morning: Game?) -> Bool {
  morning is some(game) and (game.ending is none or game.ending == :survived)
}

const ask_for_dive = "There are fish below. Press this hole again to dive."

const for_young_seal =
  "Gold routes cost half. A hole with a ? is new, and has to be within half a breath."

fn fishing_hole_at_risk(game: Game, morning: Game) -> Text? {
  // The bear's hole can't be scraped, so there's nothing to advise.
  hole = try offer.holes_lost(game, morning).first_where(lost => {
    game.sea.ground_under(lost) is not none and game.bear_hole() != lost
  })

  game.sea.holes[hole].name
}

table danger(ending: Ending) -> Str? {
  :mother_starved => "She will starve tonight unless she eats."
  :pup_starved    => "The pup will starve tonight. It needs its mother beside it, with fat to spare."
  :den_frozen     => "The den's hole will shut tonight, with the pup inside."
  :mother_caught  => "The bear will catch her tonight if she sleeps here."
  :young_starved  => "It will starve tonight unless it eats."
  :young_caught   => "The bear will catch it tonight if it sleeps here."
  :survived       => none
}

// How the game would be lost, if each of the buttons that end the day would lose it.
fn loss_by_every_button(game: Game) -> Str? {
  if game.after(offer.bedtime(game)) is some(morning) and foreseen(morning.ending) is none {
    return none
  }

  foreseen((game.after([:sleep]) else panic("a seal can always sleep where it is")).ending)
}

table foreseen(ending: Ending?) -> Str? {
  some(:mother_starved)   => "she would starve"
  some(:pup_starved)      => "the pup would starve"
  some(:den_frozen)       => "the den's hole would shut, with the pup inside"
  some(:mother_caught)    => "the bear would catch her if she slept here"
  some(:young_starved)    => "it would starve"
  some(:young_caught)     => "the bear would catch it if it slept here"
  some(:survived) or none => none
}

fn for_mother(game: Game) -> Text {
  if game.day == 1 { return for_first_day(game) }
  if game.is_pup_along {
    gain = min(breath_per_swim, mother_breath - game.pup.breath)
    growth = if gain == 0 { "It can't grow any more." } else { "A swim together adds {gain} m." }
    return "The dashed circle is the pup's breath now. {growth}"
  }

  if game.mother_fat <= 5 {
    return "She's getting thin, and a thin mother has no milk. Find fish."
  }

  if game.routes.is_empty() {
    if is_bear_nearest(game) {
      return "The pup can swim now, but the bear is at the nearest hole."
    }

    return "The pup can swim now. Take it from the den to the nearest hole."
  }

  if offer.grounds_on_map(game) < 2 {
    return "Next winter the pup will need two fishing grounds or more. Show it the way to them."
  }

  "Every hole and route that you show the pup will make its first winter easier."
}

fn is_bear_nearest(game: Game) -> Bool {
  hole = game.bear_hole() else return false
  for other in 1..game.sea.holes.size {
    if game.sea.is_open(other) and game.sea.gap(den, other) < game.sea.gap(den, hole) {
      return false
    }
  }

  true
}

fn for_first_day(game: Game) -> Text {
  if game.mother_fat < fat.most_fat {
    "Press a hole on a green fishing ground to swim there. Its number is the strength it takes."
  } else {
    "Scrape a few more holes clear by visiting them, and then go home to nurse the pup."
  }
}
