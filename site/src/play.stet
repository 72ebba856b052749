// What a press does to the game.
import ./caption
import ./paint/scene { Beat }
import ./playback
import ./rules/game { Move }
import ./rules/meal { next_meal }
import ./rules/offer { Quote }
import ./save
import ./words

// What the "Fish" button offers.
pub live meal = next_meal(save.game)

pub fn press_hole(hole: Int) {
  pressed = offer.press(save.game, hole, caption.quote)
  if words.why_no_move(save.game, hole, pressed) is some(reason) {
    return explain(reason, quote: pressed.quote)
  }

  take_turn(pressed.moves)
}

pub fn go_fishing() {
  if words.why_no_trip(save.game, @meal) is some(reason) { return explain(reason) }
  take_turn(@meal.moves())
}

// Answers a press that makes no move.
fn explain(message: Str, quote: Quote? = none) {
  if save.press_counts() { caption.tell(:said(message), quote: quote) }
}

// Makes all of the moves, or says why it can't and makes none of them.
pub fn take_turn(moves: [Move]) {
  var now = copy save.game, report = "", beats = List<Beat>()
  for move in moves {
    was = copy now
    event = now.play(move) catch reason {
      caption.tell(:said(words.refusal(save.game, reason)))
      return
    }

    report = words.report(was, event, now)
    beats.extend(scene.beats_for(was, event, now))
  }

  caption.tell(:said(report))
  playback.add(beats)
  save.record(moves)
}

pub fn undo() {
  message = if save.can_undo { "That's taken back." } else { "There's nothing to take back." }
  save.jump(message, journal => journal.undo())
}
