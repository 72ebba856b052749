// The buttons for a day of swimming.
import icons { Icon }
import ./endings
import ./orders { Order }
import ./play
import ./rules/offer
import ./rules/sea { den }
import ./save

// A double click would cost a whole day, so only Undo counts its second press.
fn press(order: Order, event: PointerEvent) {
  if event.click_count < 2 or order == :undo { orders.give(order) }
}

pub view Controls() {
  <div class="controls">
    <OrderButton order={:fish} icon={icons.fish_symbol}>
      <span class="words">
        "Fish"
        if play.meal is :trip(trip) {
          " at " <span class="place">{save.game.sea.holes[trip.hole].name}</span>
        }
      </span>
      <small>"{play.meal.cost()}"</small>
    </OrderButton>
    if save.game.season == :nursing {
      <OrderButton order={:call_pup} icon={icons.heart}>
        if save.game.is_pup_along { "Leave pup" } else { "Take pup" }
      </OrderButton>
    }
    <OrderButton order={:undo} icon={icons.undo_2}>"Undo"</OrderButton>
    <div class="bed">
      for bed in orders.beds {
        is_usual = bed.order == :bedtime
        <OrderButton order={bed.order} icon={if is_usual { icons.moon } else { none }}>
          {bed.label}
          if is_usual and orders.is_going_home {
            <small>"{offer.offer(save.game, den).cost()}"</small>
          }
        </OrderButton>
      }
    </div>
  </div>
}

// A button that can't be used still takes a press, so that it can say why not. So does one that
// would lose the game, and it has a warning sign in place of its icon.
view OrderButton(order: Order, icon: icons.Drawing?, children: view()) {
  live warning = endings.warning(orders.forecast_for(order)?.ending)

  <button
    id={order.name}
    class.primary={order == :bedtime}
    class.unavailable={not orders.is_possible(order)}
    class.fatal={@warning is not none}
    aria-description={@warning}
    on.click={press(order, event)}
  >
    if @warning is not none {
      <span class="mark"><Icon name={icons.triangle_alert}/></span>
    } else if icon is some(drawing) {
      <Icon name={drawing}/>
    }
    children()
  </button>
}
