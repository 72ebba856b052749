// Going back and starting again. They erase moves that Undo can't bring back, so they ask first.
import widgets/dialog
import ./rules/fjord { rolls, seed_to_start }
import ./rules/game { lone_days }
import ./rules/journal { Journal }
import ./save
import ./words

// A yes is too late if another tab has saved since the question was asked, because it was about a
// game that's gone.
type Answer = yes | no | too_late

fn ask(question: Str, accept: Str, detail: Str = "") -> Answer {
  heard_before = save.saves_heard
  is_accepted = await dialog.confirm(
    question,
    detail: detail,
    accept: accept,
    decline: "Keep playing",
    is_destructive: true,
  )

  if not is_accepted { return :no }
  if save.yes_counts(heard_before) { :yes } else { :too_late }
}

pub fn go_back_three_days() { await rewind(3) }

pub fn try_winter_again() { await rewind(lone_days) }

fn rewind(nights: Int) {
  var earlier = save.journal()
  earlier.rewind(nights)
  await go_back(earlier, "It's an earlier morning.")
}

pub fn return_to_mother() {
  var earlier = save.journal()
  earlier.rewind_past_summer(5)
  await go_back(earlier, "There are five days left to show the pup the way.")
}

fn go_back(earlier: Journal, message: Str) {
  answer = await ask(
    words.going_back(save.game, earlier.game()),
    "Go back",
    detail: "All that was played since that morning will be lost, and Undo won't bring it back.",
  )

  if answer != :yes { return }
  save.jump(message, journal => { journal = copy earlier })
}

// These three return false if the player would rather keep the game that they have.
pub fn start_over() -> Bool { await start_new_game(save.seed, save.game.has_bear()) }

pub fn find_new_fjord() -> Bool { await start_new_game(none, save.game.has_bear()) }

pub fn switch_bear() -> Bool { await start_new_game(save.seed, not save.game.has_bear()) }

fn start_new_game(wanted_seed: Int?, has_bear: Bool) -> Bool {
  // A game that's lost can still be taken back and won.
  if save.can_undo and save.game.ending != :survived {
    answer = await ask("Give up this winter?", "Give up")
    if answer != :yes { return answer != :no }
  }

  fjord_seed = seed_to_start(wanted_seed, has_bear, Random.below(rolls))
  message = if wanted_seed is some(wanted) and wanted != fjord_seed {
    "The bear doesn't hunt there, so this is another fjord."
  } else {
    "The sea has frozen, and a pup is born in the snow."
  }

  save.jump(message, journal => { journal = Journal { seed: fjord_seed, has_bear } })
  true
}
