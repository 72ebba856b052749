// The game in progress, which is saved in the browser after every turn.
//
// All tabs share the save, under one rule: a press counts only if the save is still the one that
// the player was shown. A tab usually hears of another's save at once, but it can miss one, as it
// does while it's frozen. So a change, a press that only explains and a yes to a question each
// check the save, and all end in `counts_if`.
import storage
import ./caption { News }
import ./playback
import ./rules/fjord { Fjord, first_seed }
import ./rules/game { Move }
import ./rules/journal { Journal }

live slot =
  storage.slot("winter", Journal { seed: first_seed }, on.outside_change: hear_other_tab())

pub live seed = @slot.value.seed
pub live fjord = Fjord.from_seed(@seed)
pub live game = @slot.value.game()
pub live can_undo = not @slot.value.turns.is_empty()

pub fn journal() -> Journal { @slot.value }

// How many of other tabs' saves this one has heard of.
pub var saves_heard = 0

fn hear_other_tab() {
  @saves_heard += 1
  show_jump(:said(""))
}

// Returns whether a press counts. If it doesn't, the tab has caught up by now, and says why.
fn counts_if(is_current: Bool) -> Bool {
  if not is_current { show_jump(:too_late) }
  is_current
}

// Every change to the game comes through here, and is checked as it's written.
fn change(make_change: pure fn(edit Journal)) {
  shown = @slot.value
  was_current = @slot.change(newest => {
    if newest != shown { return false }
    make_change(edit newest)
    true
  })

  _ = counts_if(was_current)
}

// A press that makes no move writes nothing, so it has to read the save to check it.
pub fn press_counts() -> Bool {
  shown = copy @slot.value
  @slot.read_again()
  counts_if(@slot.value == shown)
}

// The tab goes on catching up behind a question, so a yes is checked by what `saves_heard` was when
// that was asked. A save that it has missed is left to the change that follows.
pub fn yes_counts(heard_before: Int) -> Bool { counts_if(@saves_heard == heard_before) }

pub fn record(moves: [Move]) { change(newest => newest.record(moves)) }

// Changes the game in some other way than by a move, and says so.
pub fn jump(message: Str, make_change: pure fn(edit Journal)) {
  show_jump(:said(message))
  change(make_change)
}

// When the game jumps, whatever was being acted out no longer leads to it.
fn show_jump(take news: News) {
  playback.stop()
  caption.tell(news)
}
