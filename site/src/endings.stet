// All that's said of each ending: the warnings that come before a loss, and then the title and the
// story. Spring has those two as well, and is the case of no ending.
import ./rules/fat
import ./rules/game { Ending, Game, Loss }
import ./rules/sight

// This finishes the advice "After a dive", where every button would then bring the loss.
pub table after_a_dive(loss: Loss) -> Str {
  :mother_starved => "she would starve"
  :pup_starved    => "the pup would starve"
  :den_frozen     => "the den's hole would shut, with the pup inside"
  :mother_caught  => "the bear would catch her if she slept here"
  :young_starved  => "it would starve"
  :young_caught   => "the bear would catch it if it slept here"
  :survived       => panic("a win isn't a loss")
}

// The advice, where the usual end of the day would bring the loss.
pub table tonight(loss: Loss) -> Str {
  :mother_starved => "She will starve tonight unless she eats."
  :pup_starved    => "The pup will starve tonight. It needs its mother beside it, with fat to spare."
  :den_frozen     => "The den's hole will shut tonight, with the pup inside."
  :mother_caught  => "The bear will catch her tonight if she sleeps here."
  :young_starved  => "It will starve tonight unless it eats."
  :young_caught   => "The bear will catch it tonight if it sleeps here."
  :survived       => panic("a win isn't a loss")
}

// What a button that ends the day and its forecast say, if that night would lose the game.
pub table warning(ending: Ending?) -> Str? {
  some(:mother_starved)   => "She will starve."
  some(:pup_starved)      => "The pup will starve."
  some(:den_frozen)       => "The den's hole will shut, with the pup inside."
  some(:mother_caught)    => "The bear will catch her."
  some(:young_starved)    => "It will starve."
  some(:young_caught)     => "The bear will catch it."
  some(:survived) or none => none
}

// Every way to lose has a warning, and nothing else has one.
claim every ending: Ending? {
  (warning(ending) is none) == (ending is none or ending == :survived)
}

pub table title(ending: Ending?) -> Str {
  none                  => "Spring"
  some(:survived)       => "A map of its own"
  some(:mother_starved) => "The mother has starved"
  some(:pup_starved)    => "The pup has starved"
  some(:den_frozen)     => "The den has frozen shut"
  some(:mother_caught)  => "The bear has caught the mother"
  some(:young_starved)  => "The young seal has starved"
  some(:young_caught)   => "The bear has caught the young seal"
}

pub fn story(game: Game) -> Text {
  ending = game.ending else return spring_story(game)
  match ending {
    :survived => "It kept its own holes open all winter, along the ways that its mother showed it."
    :mother_starved => "She lasted until day {game.day}. The fish come back only one a night, so she needs holes open at several grounds."
    :pup_starved => "It lasted until day {game.day}. She only has milk on nights when they're together and she has fat to spare."
    :den_frozen => "Nobody came to scrape its hole, and on day {game.day} the pup was shut in."
    :young_starved => "It lasted until day {game.day}. It burns {fat.young_burn} fat a night, so it has to go from one ground to another."
    :mother_caught => "She lasted until day {game.day}. The bear goes to the hole with the most scent, so she has to sleep at another, or in the den."
    :young_caught => "It lasted until day {game.day}. The bear goes to the hole with the most scent, so it has to fish at one hole and sleep at another."
  }
}

fn spring_story(game: Game) -> Text {
  outlook = match sight.grounds_on_map(game) {
    0 => "It doesn't know the way to any fish."
    1 => "One fishing ground won't be enough, unless it can find another."
    2 => "Two fishing grounds will be a close thing."
    else => "It knows where to find fish."
  }

  "The ice is breaking up, and the pup is weaned. What's lit on the map is all that it will know next winter. {outlook}"
}
