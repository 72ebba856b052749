// What a press does to the game.
import widgets/dialog
import ./caption
import ./paint/scene { Beat }
import ./playback
import ./rules/fjord { rolls, seed_to_start }
import ./rules/game { Move, lone_days }
import ./rules/journal { Journal }
import ./rules/meal { next_meal }
import ./rules/offer { Quote }
import ./save
import ./words

// The game as it would be if the day ended now in the usual way.
pub live usual_morning = save.game.after(offer.bedtime(save.game)) else save.game

// What the "Fish" button offers.
pub live meal = next_meal(save.game)

pub fn press_hole(hole: Int) {
  pressed = offer.press(save.game, hole, caption.quote)

  // A way around the bear that's too tiring would be refused, so the press gives its words instead.
  is_too_tiring =
    offer.offer(save.game, hole) is :travel(_) and offer.is_cut_off_by_bear(save.game, hole)
  if not pressed.moves.is_empty() and not is_too_tiring { return take_turn(pressed.moves) }

  message = if offer.offer(save.game, hole) == :shut {
    words.refusal(save.game, :frozen_shut)
  } else {
    words.prospect(save.game, hole)
  }

  explain(message, quote: pressed.quote)
}

pub fn go_fishing() {
  if words.why_no_trip(save.game, @meal) is some(reason) { return explain(reason) }
  take_turn(@meal.moves())
}

// Answers a press that makes no move.
fn explain(message: Str, quote: Quote? = none) {
  if save.press_counts() { caption.tell(:said(message), quote: quote) }
}

// Makes all of the moves, or says why it can't and makes none of them.
pub fn take_turn(moves: [Move]) {
  var now = copy save.game, report = "", beats = List<Beat>()
  for move in moves {
    was = copy now
    event = now.play(move) catch reason {
      caption.tell(:said(words.refusal(save.game, reason)))
      return
    }

    report = words.report(was, event, now)
    beats.extend(scene.beats_for(was, event, now))
  }

  caption.tell(:said(report))
  playback.add(beats)
  save.record(moves)
}

pub fn undo() {
  message = if save.can_undo { "That's taken back." } else { "There's nothing to take back." }
  save.jump(message, journal => journal.undo())
}

pub fn rewind(nights: Int) {
  var earlier = save.journal()
  earlier.rewind(nights)
  await go_back(earlier, "It's an earlier morning.")
}

// Goes back from the young seal's winter to the last few days of its mother's.
pub fn return_to_mother() {
  var earlier = save.journal()
  earlier.rewind(lone_days)
  earlier.undo()
  earlier.rewind(5)
  await go_back(earlier, "There are five days left to show the pup the way.")
}

fn go_back(earlier: Journal, message: Str) {
  answer = await ask(
    words.going_back(save.game, earlier.game()),
    "Go back",
    detail: "All that was played since that morning will be lost, and Undo won't bring it back.",
  )

  if answer != :yes { return }
  save.jump(message, journal => { journal = copy earlier })
}

// A yes is too late if another tab has saved since the question was asked, because it was about a
// game that's gone.
type Answer = yes | no | too_late

fn ask(question: Str, accept: Str, detail: Str = "") -> Answer {
  heard_before = save.saves_heard
  is_accepted = await dialog.confirm(
    question,
    detail: detail,
    accept: accept,
    decline: "Keep playing",
    is_destructive: true,
  )

  if not is_accepted { return :no }
  if save.yes_counts(heard_before) { :yes } else { :too_late }
}

// These three return false if the player would rather keep the game that they have.
pub fn start_over() -> Bool { await begin(save.seed, save.game.has_bear()) }

pub fn find_new_fjord() -> Bool { await begin(none, save.game.has_bear()) }

pub fn switch_bear() -> Bool { await begin(save.seed, not save.game.has_bear()) }

fn begin(wanted_seed: Int?, has_bear: Bool) -> Bool {
  // A game that's lost can still be taken back and won.
  if save.can_undo and save.game.ending != :survived {
    answer = await ask("Give up this winter?", "Give up")
    if answer != :yes { return answer != :no }
  }

  fjord_seed = seed_to_start(wanted_seed, has_bear, Random.below(rolls))
  message = if wanted_seed is some(wanted) and wanted != fjord_seed {
    "The bear doesn't hunt there, so this is another fjord."
  } else {
    "The sea has frozen, and a pup is born in the snow."
  }

  save.jump(message, journal => { journal = Journal { seed: fjord_seed, has_bear } })
  true
}
