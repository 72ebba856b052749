// Whichever button ends the day, the morning is what the page said of that button beforehand. This
// wanders through both winters of three fjords, and of one with the bear, and presses each button
// on every kind of evening that it meets.
import test_tabs { BrowserTab, css }
import ./helpers { load, open_game, saved_game, text_of }
import ./rules/bedtime { bedtime }
import ./rules/game { Ending, Game, Move }
import ./rules/helpers as rules { any_press, needs_bear, wander }
import ./rules/sea { den }
import ./rules/sight

with test_tabs

table warning(ending: Ending?) -> Str? {
  some(:mother_starved)   => "She will starve."
  some(:pup_starved)      => "The pup will starve."
  some(:den_frozen)       => "The den's hole will shut, with the pup inside."
  some(:mother_caught)    => "The bear will catch her."
  some(:young_starved)    => "It will starve."
  some(:young_caught)     => "The bear will catch it."
  some(:survived) or none => none
}

// What a player can see of a night, by comparing the evening with the morning.
data Night { ending: Ending?, is_unfed: Bool, is_cold: Bool, is_gale: Bool, shut: List<Text> }

fn night_between(evening: Game, morning: Game) -> Night {
  var shut = List<Text>()
  for i, hole in evening.sea.holes {
    if hole.is_open() and not morning.sea.is_open(i) and sight.is_in_sight(evening, i) {
      shut.push(hole.name)
    }
  }

  // She burns 2 and keeps 3, so she needs 6 to have any milk.
  is_nursing = evening.season == :nursing
  Night {
    ending: morning.ending,
    is_unfed: is_nursing and (morning.mother.at != morning.pup.at or evening.mother_fat < 6),
    is_cold: is_nursing and morning.pup.at != den,
    is_gale: morning.sea.holes.size > evening.sea.holes.size,
    shut,
  }
}

// Two evenings are of one kind if their nights differ only in the numbers and the holes' names.
fn kind(evening: Game) -> Text {
  ways: List<List<Move>> = [bedtime(evening), [:sleep]]
  nights = ways.map(moves => night_between(evening, evening.after(moves) else panic("refused")))
  here = nights[1]
  "{evening.season.name} {ways[0].size > 1} {here.is_unfed} {here.is_cold} {here.is_gale} "
    + "{here.shut.is_empty()} {here.shut == nights[0].shut} "
    + nights.map(night => night.ending?.name else "").join(" ")
}

// With the bear, an evening's kind goes by where it lies on each morning, and how the game ends.
fn kind_with_bear(evening: Game) -> Text {
  ways: List<List<Move>> = [bedtime(evening), [:sleep]]
  mornings = ways.map(moves => evening.after(moves) else panic("refused"))
  fates = mornings.map(morning => {
    at = morning.bear_hole()
    "{morning.season.name} {morning.ending?.name else ""} {at is none} {at == morning.leader().at}"
  })

  "{ways[0].size > 1} {evening.is_gale_tonight()} {evening.day == evening.last_day()} "
    + "{mornings[0].bear_hole() == mornings[1].bear_hole()} {fates.join(" ")}"
}

// The moves up to one evening of each kind.
fn evenings(seed: Int, has_bear: Bool) -> List<List<Move>> {
  var found = Map<Text, List<Move>>()
  wander(seed, has_bear, 40, any_press, (game, moves) => {
    _ = found.get_or_insert(if has_bear { kind_with_bear(game) } else { kind(game) }, moves)
  })

  found.values()
}

// All that the panel says of the night, but for what's under another button's name.
fn forecast_for(tab: BrowserTab, label: Str) -> Text {
  var said = text_of(tab, "#tonight")
  for part in tab.texts(css("#tonight section")) {
    if not part.starts_with(label) and not part.starts_with("Either way") {
      said = said.replace(part, "")
    }
  }

  said
}

// Presses a button that ends the day, and returns the ending that it led to.
fn check_button(tab: BrowserTab, id: Str) -> Ending? {
  label = text_of(tab, id).words().list().filter(word => word.to_int() is none).join(" ")
  said = forecast_for(tab, label)
  is_marked = tab.is_visible(css("{id} .mark svg"))
  description = tab.attribute(css(id), "aria-description")
  evening = saved_game(tab)
  tab.click(css(id))

  morning = saved_game(tab)
  night = night_between(evening, morning)
  if evening.season == :alone {
    expect said.contains("Its fat will be {morning.pup_fat}.")
  } else {
    expect said.contains("Her fat will be {morning.mother_fat}, and the pup's {morning.pup_fat}.")
  }

  expect said.contains("unfed") == night.is_unfed
  expect said.contains("colder") == night.is_cold
  expect said.contains("gale") == night.is_gale

  bear = if morning.bear_hole() is some(hole) {
    "The bear will be at {morning.sea.holes[hole].name}."
  } else {
    "The bear will be away."
  }

  expect said.contains(bear) == evening.has_bear()
  names = evening.sea.holes.map(hole => hole.name)
  expect names.filter(name => said.replace(bear, "").contains(name)) == night.shut

  expect is_marked == (warning(night.ending) is not none) and description == warning(night.ending)
  for ending in Ending.all {
    if warning(ending) is some(words) { expect said.contains(words) == (night.ending == ending) }
  }

  night.ending
}

fn check_evenings(seed: Int, has_bear: Bool) {
  tab = open_game()
  var endings = Set<Ending>()
  for moves in evenings(seed, has_bear) {
    for id in ["#bedtime", "#sleep_here"] {
      load(tab, seed, moves, has_bear: has_bear)
      if tab.count(css(id)) == 0 { continue }
      if check_button(tab, id) is some(ending) { endings.add(ending) }
    }
  }

  for ending in Ending.all {
    expect endings.has(ending) == (has_bear or not needs_bear(ending))
  }
}

test "every button's morning is what its forecast said, and none loses the game unmarked" {
  set_time_limit(5m)
  check_evenings(each(1, 2, 654_321), false)
}

test "the bear goes where each button's forecast said, and catches no seal unmarked" {
  set_time_limit(5m)
  check_evenings(1, true)
}
