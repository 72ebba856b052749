// The side panel when a winter is over: in spring, or at one of the endings.
import icons { Icon }
import ./play
import ./questions
import ./rules/fat
import ./rules/game { Ending, Game }
import ./rules/offer
import ./save
import ./words

table title(ending: Ending?) -> Str {
  none                  => "Spring"
  some(:survived)       => "A map of its own"
  some(:mother_starved) => "The mother has starved"
  some(:pup_starved)    => "The pup has starved"
  some(:den_frozen)     => "The den has frozen shut"
  some(:mother_caught)  => "The bear has caught the mother"
  some(:young_starved)  => "The young seal has starved"
  some(:young_caught)   => "The bear has caught the young seal"
}

fn story(game: Game) -> Text {
  ending = game.ending else return spring_story(game)
  match ending {
    :survived => "It kept its own holes open all winter, along the ways that its mother showed it."
    :mother_starved => "She lasted until day {game.day}. The fish come back only one a night, so she needs holes open at several grounds."
    :pup_starved => "It lasted until day {game.day}. She only has milk on nights when they're together and she has fat to spare."
    :den_frozen => "Nobody came to scrape its hole, and on day {game.day} the pup was shut in."
    :young_starved => "It lasted until day {game.day}. It burns {fat.young_burn} fat a night, so it has to go from one ground to another."
    :mother_caught => "She lasted until day {game.day}. The bear goes to the hole with the most scent, so she has to sleep at another, or in the den."
    :young_caught => "It lasted until day {game.day}. The bear goes to the hole with the most scent, so it has to fish at one hole and sleep at another."
  }
}

fn spring_story(game: Game) -> Text {
  outlook = match offer.grounds_on_map(game) {
    0 => "It doesn't know the way to any fish."
    1 => "One fishing ground won't be enough, unless it can find another."
    2 => "Two fishing grounds will be a close thing."
    else => "It knows where to find fish."
  }

  "The ice is breaking up, and the pup is weaned. What's lit on the map is all that it will know next winter. {outlook}"
}

pub view Outcome(game: Game) {
  <section class="outcome">
    <h2 id="outcome" tabindex="-1" autofocus>{title(game.ending)}</h2>
    <p id="story">{story(game)}</p>
    <h3>"What the pup has learned"</h3>
    <dl>
      <Figure label="Holes known">"{game.pup.known.size} of {game.sea.holes.size}"</Figure>
      <Figure label="Grounds known">
        "{offer.grounds_on_map(game)} of {game.sea.grounds.size}"
      </Figure>
      <Figure label="Routes practiced">"{game.routes.size}"</Figure>
      <Figure label="Breath">"{game.pup.breath} m"</Figure>
    </dl>
    <div class="choices">
      <Choices ending={game.ending}/>
      // This may have come up under the second half of a double click that ended the day.
      <button on.click={if event.click_count < 2 { play.undo() }}>
        <Icon name={icons.undo_2}/>
        "Undo"
      </button>
    </div>
  </section>
}

view Figure(label: Str, children: view()) {
  <div><dt>{label}</dt><dd>children()</dd></div>
}

view Choices(ending: Ending?) {
  match ending {
    none => {
      <button class="primary" on.click={play.take_turn([:set_out])}>
        <Icon name={icons.snowflake}/>
        "Begin its first winter"
      </button>
      <button on.click={await questions.go_back_three_days()}>"Go back three days"</button>
    }
    some(:survived) => {
      <button class="primary" on.click={_ = await questions.find_new_fjord()}>
        "Find another fjord"
      </button>
      <button on.click={_ = await questions.start_over()}>"Play this fjord again"</button>
      <button on.click={_ = await questions.switch_bear()}>{words.bear_switch(save.game)}</button>
    }
    some(:young_starved | :young_caught) => {
      <button class="primary" on.click={await questions.try_winter_again()}>
        "Try this winter again"
      </button>
      <button on.click={await questions.return_to_mother()}>"Go back to its mother"</button>
    }
    some(_) => {
      <button class="primary" on.click={await questions.go_back_three_days()}>
        "Go back three days"
      </button>
      <button on.click={_ = await questions.start_over()}>"Start over"</button>
    }
  }
}
