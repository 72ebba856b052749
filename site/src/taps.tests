// A tap is for the hole that the finger is on, however crowded the map is.
import math
import random { Rng }
import test_tabs { BoundingBox, BrowserTab, css, wait }
import ./helpers { hole, load, news, open_game, stored, text_of }
import ./paint/geometry { Point, point, polar }
import ./rules/fjord { Fjord }
import ./rules/game { Game, Move }
import ./rules/helpers as rules { holes_to_try }
import ./rules/offer
import ./rules/robot
import ./rules/sea { den }

with test_tabs

fn middle(box: BoundingBox) -> Point { point(box.x + box.width / 2.0, box.y + box.height / 2.0) }

// Taps a place in the window, whatever is there. The wait keeps it from being half of a double tap.
fn tap_at(tab: BrowserTab, at: Point) {
  wait(600ms)
  board = tab.bounding_box(css(".board"))
  tab.finger_down(css(".board"), at.x - board.x, at.y - board.y)
  tab.finger_up()
}

fn click_at(tab: BrowserTab, at: Point) {
  board = tab.bounding_box(css(".board"))
  tab.point_at(css(".board"), at.x - board.x, at.y - board.y)
  tab.pointer_down()
  tab.pointer_up()
  tab.hover(css("h1"))
}

fn open_on_phone() -> BrowserTab {
  tab = open_game()
  tab.resize(375, 667)
  tab.hover(css("h1"))
  tab
}

test "a tap on Whisker cancels the try for Raven, which is beside it" {
  tab = open_on_phone()
  load(tab, 34, [])
  for name in ["Sleep in the den", "Take pup", "Raven"] { tab.tap(name) }
  (whisker, raven) = (tab.bounding_box(hole("Whisker")), tab.bounding_box(hole("Raven")))
  tap_at(tab, middle(whisker))
  expect text_of(tab, "#strength b") == "30" and text_of(tab, ".marker:has(.try)") == "3 Whisker"
  expect news(tab).contains("It's 253 m") and news(tab).contains("takes 3 strength")

  tap_at(tab, middle(raven))
  expect text_of(tab, "#strength b") == "30" and not tab.bounding_box(css(".try")).overlaps(whisker)
  tap_at(tab, middle(raven))
  expect text_of(tab, "#strength b") == "27"
}

test "a tap on the name Sigh goes to Sigh, and not to Raven under it" {
  tab = open_on_phone()
  tab.tap("Sleep in the den")

  // Which hole a browser would choose for this tap can turn on a single pixel.
  name = tab.bounding_box(css("[aria-label='Sigh'] .name"))
  tap_at(tab, middle(name) + point(0, each(0.0, 1.0, 2.0)))
  expect news(tab).starts_with("She came up at Sigh") and text_of(tab, "#strength b") == "21"
}

// A morning with the pup along or not, and the names of the holes that are then too far.
data Morning { seed: Int, moves: List<Move>, too_far: List<Text> }

// The pup has never swum, so most holes are too far for it. From day 5 there are cracks among them.
fn morning(seed: Int, day: Int, has_pup: Bool) -> Morning {
  start = Game(Fjord.from_seed(seed))
  var played = copy start
  days = robot.play_season(edit played, 100, teaches: false)
  var moves = days[..day - 1].flat_map(round => round)
  woken = start.after(moves) else panic("a move was refused")
  if woken.mother.at != den { moves.extend(offer.offer(woken, den).moves()) }
  if has_pup { moves.push(:take_pup) }
  game = start.after(moves) else panic("she couldn't get to the pup")
  Morning { seed, moves, too_far: holes_to_try(game).map(i => game.sea.holes[i].name) }
}

// Shows the morning, with the price of a try for one hole or for none.
fn show(tab: BrowserTab, morning: Morning, priced: Str?) {
  load(tab, morning.seed, morning.moves)
  tab.click(css("h1"))
  if priced is some(name) { tab.press_in(hole(name), "enter") }
}

// How far a place is outside a box with round corners. It's negative inside.
fn distance(box: BoundingBox, corner: F64, at: Point) -> F64 {
  apart = at - middle(box)
  x = apart.x.abs() - box.width / 2.0 + corner
  y = apart.y.abs() - box.height / 2.0 + corner
  point(max(x, 0.0), max(y, 0.0)).length() + min(max(x, y), 0.0) - corner
}

type Kind = circle | name | price

data Part { hole: Text, kind: Kind, box: BoundingBox, corner: F64 }

fn Part.distance_to(self, at: Point) -> F64 { distance(@box, @corner, at) }

// All of the parts on the map. Of two that overlap, a tap is for the later one.
fn parts(tab: BrowserTab, morning: Morning, priced: Str?) -> List<Part> {
  game = Game(Fjord.from_seed(morning.seed)).after(morning.moves) else panic("a move was refused")
  var labels = List<Part>(), circles = List<Part>()

  // The holes are drawn in order, except that one with a try's price is drawn over the rest.
  for name in game.sea.holes.map(state => state.name).sorted_by(name => priced == name[..]) {
    for (class, kind) in [("cost", Kind.price), ("name", :name), ("try", :price)] {
      target = css("[aria-label='{name}'] .{class}")
      if tab.count(target) == 0 { continue }
      box = tab.bounding_box(target)
      corner = if class == "try" { 2.0 } else { box.height / 2.0 }
      labels.push(Part { hole: name, kind, box, corner })
    }

    box = tab.bounding_box(hole(name))
    circles.push(Part { hole: name, kind: :circle, box, corner: box.width / 2.0 })
  }

  labels + circles
}

// Chromium looks for what's under a square pixel, so a place this near to an edge is on either
// side.
const doubt = 1.5

// The part that a place is on, unless that's in doubt.
fn part_at(all: [Part], at: Point) -> Part? {
  part = try all.last_where(part => part.distance_to(at) < doubt)
  if part.distance_to(at) < -1.0 { part } else { none }
}

// Some places on the wanted parts, each with its hole. Half of them lie under or over a part of
// another hole, if there are so many, and the rest are close by one.
fn crowded_places(all: [Part], is_wanted: fn(Part) -> Bool, edit rng: Rng) -> List<(Point, Text)> {
  var shared = List<(Point, Text)>(), close = List<(Point, Text)>()
  for drawn in all {
    for _ in 0..60 {
      box = drawn.box
      at = point(box.x + rng.float() * box.width, box.y + rng.float() * box.height)
      part = part_at(all, at) else continue
      if not is_wanted(part) { continue }
      others = all.filter(other => other.hole != part.hole)
      if others.any(other => other.distance_to(at) < 0.0) {
        shared.push((at, part.hole))
      } else if others.any(other => other.distance_to(at) < 8.0) {
        close.push((at, part.hole))
      }
    }
  }

  rng.sample(shared, min(shared.size, 10)) + rng.sample(close, min(close.size, 10))
}

fn outcome(tab: BrowserTab) -> (Text, Text, Text?) {
  (news(tab), text_of(tab, ".marker:has(.try)"), stored(tab))
}

// A press does just what Enter does on the named hole.
fn expect_press(tab: BrowserTab, morning: Morning, priced: Str?, name: Str, press: fn()) {
  show(tab, morning, priced)
  tab.press_in(hole(name), "enter")
  by_key = outcome(tab)
  show(tab, morning, priced)
  press()
  expect outcome(tab) == by_key
}

// Presses crowded places on the wanted parts, most by touch and some with the mouse.
fn expect_presses(seed: Int, day: Int, priced: Str?, is_wanted: fn(Part) -> Bool) {
  tab = open_on_phone()
  shown = morning(seed, day, priced is not none)
  show(tab, shown, priced)
  var rng = random.new(seed)
  places = crowded_places(parts(tab, shown, priced), is_wanted, edit rng)
  expect places.size >= 10
  for i, (at, name) in places {
    expect_press(tab, shown, priced, name, () => {
      if i % 4 == 3 { click_at(tab, at) } else { tap_at(tab, at) }
    })
  }
}

const crowded_mornings: List<(Int, Int, Text?)> = [
  (34, 2, "Raven"), (1, 2, none), (3, 5, none), (7, 13, "Thunder"),
]

test "a tap anywhere in a hole's circle is for that hole, whatever lies over it or beside it" {
  set_time_limit(3m)
  (seed, day, priced) = each(crowded_mornings)
  expect_presses(seed, day, priced, part => part.kind == :circle)
}

test "outside the circles, a tap on what shows of a name or a price is for its own hole" {
  set_time_limit(3m)
  (seed, day, priced) = each(crowded_mornings)
  expect_presses(seed, day, priced, part => part.kind != :circle)
}

test "a finger that just misses a hole still presses it, even if another's name is nearer" {
  set_time_limit(3m)
  tab = open_on_phone()
  shown = morning(each(1, 34), 2, true)
  show(tab, shown, none)
  all = parts(tab, shown, none)
  var rng = random.new(1), places = List<(Point, Text)>()
  for circle in all.filter(part => part.kind == :circle) {
    for _ in 0..60 {
      at = middle(circle.box)
        + polar(rng.float() * math.tau, circle.corner + 2.0 + 4.0 * rng.float())
      near = all.filter(part => part.hole != circle.hole and part.distance_to(at) < 12.0)
      if all.all(part => part.distance_to(at) > doubt)
          and near.all(part => part.kind == :name)
          and near.any(part => part.distance_to(at) < circle.distance_to(at)) {
        places.push((at, circle.hole))
      }
    }
  }

  for (at, name) in rng.sample(places, 12) {
    expect_press(tab, shown, none, name, () => tap_at(tab, at))
  }
}

// Whether a box is wholly on the map, and at least `margin` from each of some circles.
fn is_clear(box: BoundingBox, board: BoundingBox, circles: [BoundingBox], margin: F64) -> Bool {
  (board.x + margin <= box.x and box.x + box.width <= board.x + board.width - margin)
    and (board.y + margin <= box.y and box.y + box.height <= board.y + board.height - margin)
    and circles.all(circle => distance(box, 0.0, middle(circle)) >= circle.width / 2.0 + margin)
}

// The box at each of many places where it would touch a hole's circle, and leave its water bare.
fn places_around(circle: BoundingBox, box: BoundingBox) -> List<BoundingBox> {
  List.filled_by(72, step => {
    var moved = copy box
    for pixels in 0..200 {
      at = middle(circle) + polar(F64(step) * math.tau / 72.0, F64(pixels) / 2.0)
      moved = BoundingBox { ..box, x: at.x - box.width / 2.0, y: at.y - box.height / 2.0 }
      if distance(moved, 0.0, middle(circle)) > 0.3 * circle.width { break }
    }

    moved
  })
}

test "a try's box is beside its hole, and off the others and on the map wherever there's room" {
  set_time_limit(3m)
  (width, height) = each((375, 667), (320, 568), (667, 375), (1280, 800))
  tab = open_game()
  tab.resize(width, height)
  var tried = 0
  for (seed, day) in [(34, 2), (1, 2), (3, 5), (7, 13), (12, 9)] {
    shown = morning(seed, day, true)
    show(tab, shown, none)
    for name in shown.too_far {
      tab.press_in(hole(name), "enter")
      (box, own) = (tab.bounding_box(css(".try")), tab.bounding_box(hole(name)))
      others = tab.bounding_boxes(css(".marker")).filter(circle => circle != own)
      board = tab.bounding_box(css(".board"))
      expect 0.24 * own.width < distance(box, 0.0, middle(own)) < 0.5 * own.width
      has_room = places_around(own, box).any(place => is_clear(place, board, others, 1.5))
      expect is_clear(box, board, others, -0.5) or not has_room
      tried += 1
    }
  }

  expect tried >= 30
}
