// No press spoils or erases a saved game without the player's knowing.
import test_tabs { BoundingBox, BrowserTab, becomes_true, css, open_tab, role, wait }
import ./helpers {
  accept, after_presses, is_asking, load, moved_on, news, open_game, press_each, save_unheard,
  saved_journal, saved_text, store, stored, text_of, to_the_hungry_pup,
}
import ./rules/game { Move }
import ./rules/helpers as rules { to_first_winter, to_spring, won }

with test_tabs

test "a tab that has fallen behind doesn't sleep through a night that it never forecast" {
  tab = after_presses(["Kettle"])
  saved = save_unheard(tab, [:sleep, :sleep])
  tab.click("Sleep here")
  expect stored(tab) == saved
  expect text_of(tab, "#day") == "Day 3 of 16"
  expect news(tab) == moved_on
  tab.click("Undo")
  expect text_of(tab, "#day") == "Day 2 of 16"
}

test "saves that fail aren't taken for another tab's, and are made good when there's room" {
  tab = after_presses(["Kettle"])
  tab.set_storage_full(true)
  press_each(tab, ["Fish", "Home to sleep", "Anvil", "Undo"])
  tab.set_storage_full(false)
  tab.click("Take pup")
  tab.reload()
  expect text_of(tab, "#day, .gauge b, #call_pup") == "Day 2 of 16 | 30 | 7 | 6 | Leave pup"
}

test "after a loss, Start over asks first, and the game can still be taken up again" {
  tab = after_presses(to_the_hungry_pup + ["Sleep here", "Start over"])
  expect tab.count(role(:button, "Give up")) == 1
  tab.click("Keep playing")
  tab.press("u")
  expect text_of(tab, "#day") == "Day 4 of 16"
}

test "giving up doesn't erase a game that another tab began while the question was open" {
  first = after_presses(["Kettle", "How to play", "Start over"])
  second = open_tab("/")
  press_each(second, ["How to play", "Brave the bear", "Give up"])
  for key in ["f", "s"] { second.press(key) }
  wait(10s)
  saved = stored(second)

  first.click("Give up")
  expect stored(first) == saved
  for tab in [first, second] {
    expect text_of(tab, "#day") == "Day 2 of 16" and tab.count(css(".bear")) > 0
  }

  expect news(first) == moved_on and first.count(css("dialog")) == 0
}

test "if another tab presses Undo during a question about going back, only the Undo is done" {
  first = after_presses(to_the_hungry_pup)
  before_the_night = stored(first)
  press_each(first, ["Sleep here", "Go back three days"])
  open_tab("/").click("Undo")
  wait(1s)

  first.click("Go back")
  expect stored(first) == before_the_night
  expect text_of(first, "#day") == "Day 4 of 16" and news(first) == moved_on
}

table Stage  | heading: Str {
  unbegun    | "Day 1 of 16"
  nursing    | "Day 2 of 16"
  pup_lost   | "The pup has starved"
  spring     | "Spring"
  young_lost | "The young seal has starved"
  survived   | "A map of its own"
}

fn moves_to(stage: Stage) -> List<Move> {
  match stage {
    :unbegun => []
    :nursing => [:sleep, :swim(1)]
    :pup_lost => [:swim(1), :swim(4), :fish, :sleep, :fish, :sleep, :sleep, :sleep]
    :spring => to_spring(won(1))
    :young_lost => to_first_winter(won(1)) + [:sleep, :sleep, :sleep]
    :survived => won(1)
  }
}

// Loads a stage afresh for each button that it has, with those in the guide. `press` is given the
// button, and its words.
fn for_every_button(stage: Stage, press: fn(BrowserTab, Str, Str)) {
  tab = open_game()
  moves = moves_to(stage)
  load(tab, 1, moves)
  expect text_of(tab, "#day, #outcome") == stage.heading

  var buttons = tab.texts(css(".controls button, .choices button")).map(text => (false, text))
  buttons.extend([(true, "Another fjord"), (true, "Brave the bear")])
  if stage != :unbegun { buttons.push((true, "Start over")) }

  for (is_in_guide, text) in buttons {
    load(tab, 1, moves)
    if is_in_guide { tab.click(role(:button, "How to play")) }
    press(tab, css(if is_in_guide { ".guide button" } else { ".side button" }, text: text), text)
    if tab.count(css(".guide")) > 0 { tab.press("escape") }
  }
}

fn saved_moves(tab: BrowserTab) -> List<Move> {
  saved_journal(tab).turns.flat_map(turn => turn.moves)
}

test "no button changes a saved game that its tab hasn't shown" {
  set_time_limit(2m)
  for_every_button(each(Stage.all), (tab, button, _) => {
    saved = save_unheard(tab, [:swim(2), :swim(0)])
    tab.click(button)
    if is_asking(tab) { accept(tab) }
    expect stored(tab) == saved
  })
}

test "no button but Undo erases a move of a game that isn't won, until the player agrees" {
  set_time_limit(3m)
  stage = each(Stage.nursing, Stage.pup_lost, Stage.spring, Stage.young_lost)
  for_every_button(stage, (tab, button, words) => {
    if words == "Undo" { return }
    (saved, played) = (stored(tab), saved_moves(tab))
    tab.click(button)
    was_asked = is_asking(tab)
    if was_asked {
      expect stored(tab) == saved
      tab.click("Keep playing")
      expect stored(tab) == saved
      tab.click(button)
      accept(tab)
    }

    now = saved_moves(tab)
    is_all_kept = now.size >= played.size and now[..played.size] == played
    expect is_all_kept or was_asked
    expect not (is_all_kept and was_asked)
  })
}

// What another tab does to the save while a question is open.
type Meanwhile = heard | unheard | put_back

test "no yes counts if the save has changed since its question was asked" {
  set_time_limit(3m)
  (stage, meanwhile) = (each(Stage.pup_lost, Stage.spring, Stage.young_lost), each(Meanwhile.all))
  for_every_button(stage, (tab, button, _) => {
    asked_of = stored(tab)
    tab.click(button)
    if not is_asking(tab) { return }

    elsewhere = saved_text(2, [:sleep], has_bear: true)
    store(tab, elsewhere, is_heard: meanwhile != :unheard)
    if meanwhile == :put_back { store(tab, asked_of) }
    saved = stored(tab)
    accept(tab)
    expect stored(tab) == saved
    expect news(tab) == moved_on and tab.count(css("dialog")) == 0
    expect text_of(tab, "#day, #outcome")
      == (if meanwhile == :put_back { stage.heading } else { "Day 2 of 16" })
  })
}

test "a hole that comes up under the mouse doesn't hide that a yes was too late" {
  set_time_limit(2m)
  tab = open_game()
  load(tab, 1, moves_to(:spring))
  tab.click("Go back three days")
  wait(1s)
  yes = role(:button, "Go back")
  (x, y) = load_hole_under(tab, tab.bounding_box(yes))
  tab.point_at(yes, x, y)
  tab.pointer_down()
  tab.pointer_up()
  expect becomes_true(5s, () => tab.count(css(".marker:hover")) == 1) and news(tab) == moved_on

  tab.hover(css("h1"))
  tab.hover("Cradle")
  expect news(tab).starts_with("Cradle: ")
}

// Another tab saves a game that has a hole under the box. Returns the place in the box that's over
// the hole's middle.
fn load_hole_under(tab: BrowserTab, box: BoundingBox) -> (F64, F64) {
  for seed in 2..=40 {
    load(tab, seed, [:sleep])
    for hole in tab.bounding_boxes(css(".marker:has(.cost)")) {
      (x, y) = (hole.x + hole.width / 2.0 - box.x, hole.y + hole.height / 2.0 - box.y)
      if 4.0 < x < box.width - 4.0 and 4.0 < y < box.height - 4.0 { return (x, y) }
    }
  }

  panic("no hole was under it")
}
