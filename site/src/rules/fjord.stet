// Makes a fjord from a seed: where its holes and fish are, and where the gales will crack it.
import math
import random { Rng }
import ./sea { Count, Ground, Hole, Sea, Spot }

// The page starts in the first of these fjords, and draws a new one from the rest. Each of them can
// be won, as slow/every_fjord.stet shows, so run that after a change to the rules or to this file.
pub const first_seed = 1
pub const last_seed = 1_000_001

// The fjords up to this one can be won with the bear too.
pub const last_bear_seed = 10_001

pub const rolls = last_seed - first_seed

// Before the drift, every hole is inside an ellipse with these radii.
pub const half_width = 400
pub const half_height = 270

const closest_holes = 104
const longest_link = 170

// There's always one gap that's short enough for a pup's first swim.
const nursery_gap = 86

const starting_fish = 6

const hole_names: List<Text> = [
  "Den", "Cradle", "Anvil", "Blue Eye", "Kettle", "Lantern", "Moonwell", "Needle", "Old Claw",
  "Raven", "Sigh", "Thimble", "Whisker", "Fox Step",
]

const crack_names: List<Text> = ["Groan", "Hairline", "Thunder"]
const ground_names: List<Text> = ["Cod Bank", "Shrimp Deep", "Sculpin Reef", "Capelin Run"]

// The first of the `cracks` is opened by the first gale, and so on.
pub data Fjord { holes: List<Hole>, grounds: List<Ground>, cracks: List<Hole> }

// The fjord for a new game. That's the `wanted` one if it will do, and otherwise `roll` draws one,
// as a random number below `rolls`.
pub fn seed_to_start(wanted: Int?, has_bear: Bool, roll: Count) -> Int {
  claim if has_bear { 1 <= result <= 10_001 } else { result == wanted or 1 <= result <= 1_000_001 }
  claim if wanted is some(seed) and (not has_bear or 1 <= seed <= 10_001) { result == seed }

  last = if has_bear { last_bear_seed } else { last_seed }
  if wanted is some(seed) and (not has_bear or first_seed <= seed <= last) { return seed }
  first_seed + 1 + roll % (last - first_seed)
}

pub fn Fjord.from_seed(seed: Int) -> Fjord {
  var rng = random.new(seed)
  loop {
    if try_layout(edit rng) is some(fjord) { return fjord }
  }
}

pub fn Fjord.first_ice(self) -> Sea { Sea(@holes, @grounds) }

// A year later the ice forms with the same weak places, and the old cracks are among them.
pub fn Fjord.next_ice(self) -> Sea { Sea(@holes + @cracks, @grounds) }

fn try_layout(edit rng: Rng) -> Fjord? {
  spots = try scatter_holes(edit rng)
  grounds = try place_grounds(edit rng, spots)
  cracks = try place_cracks(edit rng, spots)
  holes = List.filled_by(spots.size, i => {
    Hole { name: hole_names[i], origin: spots[i], ice: if i == sea.den { 0 } else { rng.below(2) } }
  })

  Fjord { holes, grounds, cracks }
}

// Each new hole is within an easy swim of an earlier one, so they all join up with the den.
fn scatter_holes(edit rng: Rng) -> List<Spot>? {
  angle = rng.float() * math.tau
  nursery = Spot {
    x: (F64(nursery_gap) * angle.cos()).to_int_clamped(),
    y: (F64(nursery_gap) * angle.sin()).to_int_clamped(),
  }

  var spots: List<Spot> = [Spot { x: 0, y: 0 }, nursery]
  for _ in 0..600 {
    spot = Spot {
      x: rng.between(-half_width, half_width),
      y: rng.between(-half_height, half_height),
    }

    if is_in_fjord(spot) and closest_holes <= clearance(spot, spots) <= longest_link {
      spots.push(spot)
    }

    if spots.size == hole_names.size { return spots }
  }

  none
}

fn is_in_fjord(spot: Spot) -> Bool {
  Spot { x: spot.x * half_height / half_width, y: spot.y }.distance_to(Spot { x: 0, y: 0 })
    <= half_height
}

fn clearance(spot: Spot, others: [Spot]) -> Int {
  others.map(other => Int(other.distance_to(spot))).min() else Int.max_value()
}

// The grounds lie far from the den and from each other. Each is where one of the holes will be at
// midwinter, so that the hole drifts across it as the season goes by.
fn place_grounds(edit rng: Rng, spots: [Spot]) -> List<Ground>? {
  var candidates = spots.map(spot => Spot { x: spot.x * 113 / 100, y: spot.y * 113 / 100 })
  rng.shuffle(edit candidates)

  var middles = List<Spot>()
  for spot in candidates {
    if 200 <= spot.distance_to(spots[sea.den]) <= 400 and clearance(spot, middles) >= 280 {
      middles.push(spot)
    }
  }

  if middles.size < ground_names.size { return none }
  List.filled_by(ground_names.size, i => {
    Ground { name: ground_names[i], middle: middles[i], fish: starting_fish }
  })
}

// A crack opens halfway across a wide gap, where it makes a useful stepping stone.
fn place_cracks(edit rng: Rng, spots: [Spot]) -> List<Hole>? {
  var halfways = List<Spot>()
  for i, a in spots {
    for b in spots[..i] {
      if a.distance_to(b) <= 190 {
        halfways.push(Spot { x: (a.x + b.x) / 2, y: (a.y + b.y) / 2 })
      }
    }
  }

  rng.shuffle(edit halfways)

  var taken: List<Spot> = spots, cracks = List<Hole>()
  for name in crack_names {
    origin = try halfways.first_where(spot => clearance(spot, taken) >= 80)
    taken.push(origin)
    cracks.push(Hole { name, origin, ice: 1 })
  }

  cracks
}
