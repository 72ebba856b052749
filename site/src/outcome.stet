// The side panel when a winter is over: in spring, or at one of the endings.
import icons { Icon }
import ./endings
import ./play
import ./questions
import ./rules/game { Ending, Game }
import ./rules/sight
import ./save
import ./words

pub view Outcome(game: Game) {
  <section class="outcome">
    <h2 id="outcome" tabindex="-1" autofocus>{endings.title(game.ending)}</h2>
    <p id="story">{endings.story(game)}</p>
    <h3>"What the pup has learned"</h3>
    <dl>
      <Figure label="Holes known">"{game.pup.known.size} of {game.sea.holes.size}"</Figure>
      <Figure label="Grounds known">
        "{sight.grounds_on_map(game)} of {game.sea.grounds.size}"
      </Figure>
      <Figure label="Routes practiced">"{game.routes.size}"</Figure>
      <Figure label="Breath">"{game.pup.breath} m"</Figure>
    </dl>
    <div class="choices">
      <Choices ending={game.ending}/>
      // This may have come up under the second half of a double click that ended the day.
      <button on.click={if event.click_count < 2 { play.undo() }}>
        <Icon name={icons.undo_2}/>
        "Undo"
      </button>
    </div>
  </section>
}

view Figure(label: Str, children: view()) {
  <div><dt>{label}</dt><dd>children()</dd></div>
}

view Choices(ending: Ending?) {
  match ending {
    none => {
      <button class="primary" on.click={play.take_turn([:set_out])}>
        <Icon name={icons.snowflake}/>
        "Begin its first winter"
      </button>
      <button on.click={await questions.go_back_three_days()}>"Go back three days"</button>
    }
    some(:survived) => {
      <button class="primary" on.click={_ = await questions.find_new_fjord()}>
        "Find another fjord"
      </button>
      <button on.click={_ = await questions.start_over()}>"Play this fjord again"</button>
      <button on.click={_ = await questions.switch_bear()}>{words.bear_switch(save.game)}</button>
    }
    some(:young_starved | :young_caught) => {
      <button class="primary" on.click={await questions.try_winter_again()}>
        "Try this winter again"
      </button>
      <button on.click={await questions.return_to_mother()}>"Go back to its mother"</button>
    }
    some(_) => {
      <button class="primary" on.click={await questions.go_back_three_days()}>
        "Go back three days"
      </button>
      <button on.click={_ = await questions.start_over()}>"Start over"</button>
    }
  }
}
