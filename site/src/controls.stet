// The buttons for a day of swimming.
import icons { Icon }
import ./orders { Order }
import ./play
import ./rules/game { fishing_cost }
import ./rules/offer
import ./rules/sea { den }

// A double click would cost a whole day, so only Undo counts its second press.
fn press(order: Order, event: PointerEvent) {
  if event.click_count < 2 or order == :undo { orders.give(order) }
}

pub view Controls() {
  live is_going_home = offer.bedtime(play.game).size > 1
  live is_home = play.game.season == :nursing and play.game.mother.at == den

  <div class="controls">
    <OrderButton order={:fish} icon={icons.fish_symbol}>
      "Fish" <small>"{fishing_cost}"</small>
    </OrderButton>
    if play.game.season == :nursing {
      <OrderButton order={:call_pup} icon={icons.heart}>
        if play.game.is_pup_along { "Leave pup" } else { "Take pup" }
      </OrderButton>
    }
    <OrderButton order={:undo} icon={icons.undo_2}>"Undo"</OrderButton>
    <div class="bed">
      <OrderButton order={:bedtime} icon={icons.moon}>
        if @is_going_home {
          "Home to sleep"
          <small>"{offer.offer(play.game, den).cost()}"</small>
        } else if @is_home {
          "Sleep in the den"
        } else {
          "Sleep here"
        }
      </OrderButton>
      if @is_going_home {
        <button id="sleep_here" on.click={press(:sleep_here, event)}>"Sleep here"</button>
      }
    </div>
  </div>
}

// A button that can't be used still takes a press, so that it can say why not.
view OrderButton(order: Order, icon: icons.Drawing, children: view()) {
  <button
    id={order.name}
    class.primary={order == :bedtime}
    class.unavailable={not orders.is_possible(order)}
    on.click={press(order, event)}
  >
    <Icon name={icon}/>
    children()
  </button>
}
