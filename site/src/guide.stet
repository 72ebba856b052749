// How to play. It opens by itself for a new player, and from the ? button after that.
import icons { Icon }
import widgets/dialog
import widgets/shortcuts
import ./orders
import ./questions
import ./rules/game { nursing_days }
import ./save
import ./words

pub var is_open = not save.can_undo

pub fn open() { @is_open = true }

type NextGame = same | new_fjord | bear_switched

action leave_game(next: NextGame) {
  skip if running

  has_left = match next {
    :same => await questions.start_over()
    :new_fjord => await questions.find_new_fjord()
    :bear_switched => await questions.switch_bear()
  }

  if has_left { @is_open = false }
}

pub view Guide() {
  <dialog.Dialog class="guide" aria-label="How to play" on.close={@is_open = false}>
    <h2 tabindex="-1" autofocus>"Holes in the Sea Ice"</h2>
    <p class="lead">"See a ringed seal and her pup through {nursing_days} days of winter."</p>
    <ul>
      <Point icon={icons.snowflake} title="Keep her holes open.">
        "Press a hole to swim there and scrape it clear. One that's left gains a step of ice each day, and at five it shuts for good. She'll have to choose which to keep."
      </Point>
      <Point icon={icons.fish_symbol} title="Fish, then go home.">
        "She eats at the green grounds, and nurses the pup at night. Each ground regains just one fish a night."
      </Point>
      <Point icon={icons.wind} title="Mind the gaps.">
        "The floes drift apart, and the seams between them freeze. No seal swims past its breath: if a hole is too far, it turns back in time."
      </Point>
      <Point icon={icons.waypoints} title="Show the pup the way.">
        "It can only swim the shortest gaps at first. After spring you'll guide it alone, and its map will be just the holes that you took it to."
      </Point>
      <Point icon={icons.paw_print} title="A bear, if you dare.">
        "Coming up in any hole but the den leaves scent, until it fades or a gale blows. Each night the bear goes to the most. It catches a seal asleep there, and blocks that hole all day."
      </Point>
    </ul>
    if save.can_undo {
      <shortcuts.Sheet class="wide-only" commands={orders.commands}/>
    }
    <footer>
      if save.can_undo { <button on.click={leave_game(:same)}>"Start over"</button> }
      <button on.click={leave_game(:new_fjord)}>"Another fjord"</button>
      <button on.click={leave_game(:bear_switched)}>{words.bear_switch(save.game)}</button>
      <button class="primary" on.click={@is_open = false}>
        if save.can_undo { "Back to the ice" } else { "Begin" }
      </button>
    </footer>
  </dialog.Dialog>
}

view Point(icon: icons.Drawing, title: Str, children: view()) {
  <li>
    <Icon name={icon}/>
    <p><b>{title}</b> " " children()</p>
  </li>
}
