// What the player can do besides pressing a hole. The buttons and the keys both come through here.
import widgets/shortcuts { Command }
import ./play
import ./rules/bedtime { bedtime }
import ./rules/forecast { Forecast, forecast }
import ./rules/game { Move }
import ./rules/sea { den }
import ./save

pub type Order = fish | call_pup | bedtime | sleep_here | undo

pub const commands: List<Command<Order>> = [
  Command { id: :fish, label: "Dive for the nearest fish", keys: "f" },
  Command { id: :call_pup, label: "Take or leave the pup", keys: "p" },
  Command { id: :bedtime, label: "End the day", keys: "s" },
  Command { id: :undo, label: "Undo", keys: "u" },
]

pub live is_going_home = bedtime(save.game).size > 1

// An order that ends the day, with the words on its button and over its forecast.
pub data Bed { key order: Order, label: Text }

// Each of these gets a button and a forecast, so there's never one without the other.
pub live beds: List<Bed> = if @is_going_home {
  [Bed { order: :bedtime, label: "Home to sleep" }, Bed { order: :sleep_here, label: "Sleep here" }]
} else if save.game.season == :nursing and save.game.mother.at == den {
  [Bed { order: :bedtime, label: "Sleep in the den" }]
} else {
  [Bed { order: :bedtime, label: "Sleep here" }]
}

fn moves(order: Order) -> List<Move> {
  match order {
    :fish => play.meal.moves()
    :call_pup => [if save.game.is_pup_along { :leave_pup } else { :take_pup }]
    :bedtime => bedtime(save.game)
    :sleep_here => [:sleep]
    :undo => []
  }
}

// This is none if the order doesn't end the day, or would be refused.
pub fn forecast_for(order: Order) -> Forecast? {
  if order is :bedtime | :sleep_here { forecast(save.game, moves(order)) } else { none }
}

pub fn is_possible(order: Order) -> Bool {
  if order == :undo { save.can_undo } else { save.game.after(moves(order)) is not none }
}

pub fn give(order: Order) {
  match order {
    :undo => play.undo()
    :fish => play.go_fishing()
    else => play.take_turn(moves(order))
  }
}
