// What the player can do besides pressing a hole. The buttons and the keys both come through here.
import widgets/shortcuts { Command }
import ./play
import ./rules/game { Move }
import ./rules/offer

pub type Order = fish | call_pup | bedtime | sleep_here | undo

pub const commands: List<Command<Order>> = [
  Command { id: :fish, label: "Dive for fish", keys: "f" },
  Command { id: :call_pup, label: "Take or leave the pup", keys: "p" },
  Command { id: :bedtime, label: "End the day", keys: "s" },
  Command { id: :undo, label: "Undo", keys: "u" },
]

fn moves(order: Order) -> List<Move> {
  match order {
    :fish => [:fish]
    :call_pup => [if play.game.is_pup_along { :leave_pup } else { :take_pup }]
    :bedtime => offer.bedtime(play.game)
    :sleep_here => [:sleep]
    :undo => []
  }
}

pub fn is_possible(order: Order) -> Bool {
  if order == :undo { play.can_undo } else { play.game.after(moves(order)) is not none }
}

pub fn give(order: Order) {
  if order == :undo { play.undo() } else { play.take_turn(moves(order)) }
}
