// The game in progress, which is saved in the browser after every turn.
import storage
import widgets/dialog
import ./caption { News }
import ./paint/scene { Beat, Scene }
import ./playback
import ./rules/fjord { Fjord, first_seed, rolls, seed_to_start }
import ./rules/game { Move, lone_days }
import ./rules/journal { Journal }
import ./rules/meal { next_meal }
import ./rules/offer { Quote }
import ./words

live saved = storage.slot("winter", Journal { seed: first_seed }, on.outside_change: catch_up())

// How many of other tabs' saves this one has heard of.
var saves_heard = 0

fn catch_up() {
  @saves_heard += 1
  start_afresh(:said(""))
}

live seed = @saved.value.seed
pub live fjord = Fjord.from_seed(@seed)
pub live game = @saved.value.game()
pub live can_undo = not @saved.value.turns.is_empty()

// The pictures and the figures lag behind the game while its moves are acted out.
live beat = playback.beats.first() else Beat.at_rest(@game)
pub live shown = @beat.now

// The game as it would be if the day ended now in the usual way.
pub live usual_morning = @game.after(offer.bedtime(@game)) else @game

// What the "Fish" button offers.
pub live meal = next_meal(@game)

pub fn press_hole(hole: Int) {
  pressed = offer.press(@game, hole, caption.quote)

  // A way around the bear that's too tiring would be refused, so the press gives its words instead.
  is_too_tiring = offer.offer(@game, hole) is :travel(_) and offer.is_cut_off_by_bear(@game, hole)
  if not pressed.moves.is_empty() and not is_too_tiring { return take_turn(pressed.moves) }

  message = if offer.offer(@game, hole) == :shut {
    words.refusal(@game, :frozen_shut)
  } else {
    words.prospect(@game, hole)
  }

  explain(message, quote: pressed.quote)
}

pub fn go_fishing() {
  if words.why_no_trip(@game, @meal) is some(reason) { return explain(reason) }
  take_turn(@meal.moves())
}

// Answers a press that makes no move. It saves nothing, so it has to look for itself for a save
// that the tab has missed.
fn explain(message: Str, quote: Quote? = none) {
  seen = copy @saved.value
  @saved.read_again()
  if @saved.value != seen { return start_afresh(:too_late) }

  caption.tell(:said(message), quote: quote)
}

// Makes all of the moves, or says why it can't and makes none of them.
pub fn take_turn(moves: [Move]) {
  var now = copy @game, report = "", beats = List<Beat>()
  for move in moves {
    was = copy now
    event = now.play(move) catch reason {
      caption.tell(:said(words.refusal(@game, reason)))
      return
    }

    report = words.report(was, event, now)
    beats.extend(scene.beats_for(was, event, now))
  }

  caption.tell(:said(report))
  playback.add(beats)
  save(journal => journal.record(moves))
}

// Every change to the game comes through here. A tab can miss another's saves, as it does while
// it's frozen, and then a press was meant for a game that's gone. So the tab catches up instead.
fn save(change: pure fn(edit Journal)) {
  seen = @saved.value
  was_current = @saved.change(journal => {
    if journal != seen { return false }
    change(edit journal)
    true
  })

  if not was_current { start_afresh(:too_late) }
}

// The game is about to jump, so whatever was being acted out no longer leads to it.
fn start_afresh(take news: News) {
  playback.stop()
  caption.tell(news)
}

pub fn with_scene(milliseconds: F64, paint: fn(Scene)) {
  time = if playback.wants_stillness() { 1.0 } else { milliseconds / 1000.0 }
  paint(Scene { beat: @beat, part: playback.part, time })
}

pub fn undo() {
  start_afresh(
    :said(if @can_undo { "That's taken back." } else { "There's nothing to take back." })
  )
  save(journal => journal.undo())
}

pub fn rewind(nights: Int) {
  var earlier = copy @saved.value
  earlier.rewind(nights)
  await go_back(earlier, "It's an earlier morning.")
}

// Goes back from the young seal's winter to the last few days of its mother's.
pub fn return_to_mother() {
  var earlier = copy @saved.value
  earlier.rewind(lone_days)
  earlier.undo()
  earlier.rewind(5)
  await go_back(earlier, "There are five days left to show the pup the way.")
}

fn go_back(earlier: Journal, message: Str) {
  answer = await ask(
    words.going_back(@game, earlier.game()),
    "Go back",
    detail: "All that was played since that morning will be lost, and Undo won't bring it back.",
  )

  if answer != :yes { return }
  start_afresh(:said(message))
  save(journal => { journal = copy earlier })
}

// A yes is too late if another tab has saved since the question was asked, because it was about a
// game that's gone.
type Answer = yes | no | too_late

fn ask(question: Str, accept: Str, detail: Str = "") -> Answer {
  heard_before = @saves_heard
  is_accepted = await dialog.confirm(
    question,
    detail: detail,
    accept: accept,
    decline: "Keep playing",
    is_destructive: true,
  )

  if not is_accepted { return :no }
  if @saves_heard == heard_before { return :yes }
  start_afresh(:too_late)
  :too_late
}

// These three return false if the player would rather keep the game that they have.
pub fn start_over() -> Bool { await begin(@seed, @game.has_bear()) }

pub fn find_new_fjord() -> Bool { await begin(none, @game.has_bear()) }

pub fn switch_bear() -> Bool { await begin(@seed, not @game.has_bear()) }

fn begin(wanted_seed: Int?, has_bear: Bool) -> Bool {
  // A game that's lost can still be taken back and won.
  if @can_undo and @game.ending != :survived {
    answer = await ask("Give up this winter?", "Give up")
    if answer != :yes { return answer != :no }
  }

  fjord_seed = seed_to_start(wanted_seed, has_bear, Random.below(rolls))
  start_afresh(
    :said(
      if wanted_seed is some(wanted) and wanted != fjord_seed {
        "The bear doesn't hunt there, so this is another fjord."
      } else {
        "The sea has frozen, and a pup is born in the snow."
      }
    )
  )

  save(journal => { journal = Journal { seed: fjord_seed, has_bear } })
  true
}
