// What the claims mean by a length. It's worked out here from the holes' places, with none of the
// game's own arithmetic, and in numbers that can't overflow.
import ./sea { Sea, Spot }
import ./seal { Swim }

// The square root, rounded down.
spec fn root(square: Int) -> Int {
  claim result >= 0
  claim if square >= 0 { result * result <= square < (result + 1) * (result + 1) }

  if square <= 0 { return 0 }
  next = root(square - 1) + 1
  if next * next <= square { next } else { next - 1 }
}

spec fn squared_distance(a: Spot, b: Spot) -> Int {
  (b.x - a.x) * (b.x - a.x) + (b.y - a.y) * (b.y - a.y)
}

pub spec fn distance(a: Spot, b: Spot) -> Int { root(squared_distance(a, b)) }

// The straight line between two holes, in whole meters, stretched by the drift so far.
pub spec fn gap(sea: Sea, from: Int, to: Int) -> Int {
  distance(sea.holes[from].origin, sea.holes[to].origin) * (100 + sea.spread) / 100
}

// The first fishing ground whose middle is within 72 m of where a hole has drifted to.
pub spec fn ground_under(sea: Sea, hole: Int) -> Int? {
  origin = sea.holes[hole].origin
  (x, y) = (origin.x * (100 + sea.spread) / 100, origin.y * (100 + sea.spread) / 100)
  sea.grounds.find_where(ground => {
    (east, south) = (x - ground.middle.x, y - ground.middle.y)
    root(east * east + south * south) <= 72
  })
}

// How far a swimmer goes between two breaths: across the gap, or out and back.
pub spec fn under_ice(sea: Sea, swim: Swim) -> Int {
  match swim.outcome {
    :arrives => gap(sea, swim.from, swim.to)
    :turns_back(after) => after + after
  }
}

// Rounding never adds to a gap, and hides less than 3 m of it until the drift has doubled it. Both
// sides are squares of centimeters.
pub proof fn rounding_hides_little(sea: Sea, from: Int, to: Int) {
  require sea.has_hole(from) and sea.has_hole(to) and sea.spread <= 100

  spec exact = squared_distance(sea.holes[from].origin, sea.holes[to].origin) * (100 + sea.spread)
    * (100 + sea.spread)
  spec rounded = 100 * gap(sea, from, to)
  claim rounded * rounded <= exact < (rounded + 300) * (rounded + 300)

  square = squared_distance(sea.holes[from].origin, sea.holes[to].origin)
  (whole, stretch) = (root(square), 100 + sea.spread)
  squares_keep_order(rounded, whole * stretch)
  squares_keep_order((whole + 1) * stretch, rounded + 300)
}

proof fn squares_keep_order(small: Int, large: Int) {
  require 0 <= small <= large
  claim small * small <= large * large
}

// Drift never brings two holes closer together.
pub proof fn drift_parts_holes(was: Sea, now: Sea, from: Int, to: Int) {
  require every hole in [from, to] {
    was.has_hole(hole) and now.has_hole(hole) and now.holes[hole].origin == was.holes[hole].origin
  }

  claim if was.spread <= now.spread { gap(was, from, to) <= gap(now, from, to) }
}
