// The sea ice: its breathing holes, how they freeze and drift, and the fish underneath.
import ./lengths

// A hole with this many steps of ice has frozen shut, and stays so for the rest of the winter.
pub const shut_ice = 5

// The den's hole comes first. It's held by a grounded iceberg, and the rest drift away from it.
pub const den = 0

// A seal can fish from a hole that's within this many meters of the middle of a ground.
pub const ground_radius = 72
pub const most_fish = 8

pub type Ice = Int where 0 <= it <= shut_ice
pub type Count = Int where it >= 0

// A place, in meters east and south of the den.
pub data Spot { x: Int, y: Int }

pub fn Spot.distance_to(self, other: Spot) -> Count {
  claim result == lengths.distance(self, other)

  (east, south) = (other.x - @x, other.y - @y)
  (east * east + south * south).isqrt()
}

// A hole's `origin` is where it was before the ice began to drift.
pub data Hole { name: Text, origin: Spot, ice: Ice = 0, is_attended: Bool = false }

pub fn Hole.is_open(self) -> Bool { @ice < shut_ice }

pub fn Hole.shuts_tonight(self) -> Bool { not @is_attended and @ice == shut_ice - 1 }

// A fishing ground lies on the seabed, so it stays where it is while the holes drift over it.
pub data Ground { name: Text, middle: Spot, fish: Count }

// `spread` is how much wider every gap has grown since the freeze-up, in percent.
pub type Sea {
  pub readonly holes: List<Hole>,
  pub readonly grounds: List<Ground>,
  pub readonly spread: Count = 0,
}
  // A seal never attends a hole without clearing it.
  claim every hole in @holes {
    if hole.is_attended { hole.ice == 0 }
  }

pub fn Sea.new(holes: [Hole], take grounds: List<Ground>) -> Sea {
  Sea { holes: holes.map(unattended), grounds }
}

// No seal has been to a hole that's new to the sea, so it can't skip its first step of ice.
fn unattended(hole: Hole) -> Hole { Hole { ..hole, is_attended: false } }

pub fn Sea.has_hole(self, hole: Int) -> Bool { 0 <= hole < @holes.size }

pub fn Sea.is_open(self, hole: Int) -> Bool { @has_hole(hole) and @holes[hole].is_open() }

pub fn Sea.open_count(self) -> Int { @holes.count(hole => hole.is_open()) }

// Where a hole has drifted to.
pub fn Sea.spot(self, hole: Int) -> Spot {
  origin = @holes[hole].origin
  Spot { x: widened(origin.x, @spread), y: widened(origin.y, @spread) }
}

// The length of the swim between two holes, in meters.
pub fn Sea.gap(self, from: Int, to: Int) -> Count {
  claim @has_hole(from) and @has_hole(to) and result == lengths.gap(self, from, to)

  widened(@holes[from].origin.distance_to(@holes[to].origin), @spread)
}

fn widened(meters: Int, spread: Count) -> Int { meters * (100 + spread) / 100 }

pub fn Sea.ground_under(self, hole: Int) -> Int? {
  claim @has_hole(hole) and result == lengths.ground_under(self, hole)

  spot = @spot(hole)
  @grounds.find_where(ground => ground.middle.distance_to(spot) <= ground_radius)
}

// A seal comes up in an open hole, and claws away all of its ice.
pub fn Sea.scrape(edit self, hole: Int) {
  proved require @is_open(hole)

  @holes[hole].ice = 0
  @holes[hole].is_attended = true
}

pub fn Sea.take_fish(edit self, ground: Int, count: Count) { @grounds[ground].fish -= count }

pub fn Sea.open_crack(edit self, crack: Hole) { @holes.push(unattended(crack)) }

// Ends the day. The holes freeze and drift by `drift` percent, and a fish comes to each ground.
pub fn Sea.pass_night(edit self, drift: Count) {
  claim @holes.size == old @holes.size and @spread == old @spread + drift
  claim every i, was in old @holes {
    @holes[i].ice == (if was.is_attended or was.ice == shut_ice { was.ice } else { was.ice + 1 })
      and not @holes[i].is_attended
      and @holes[i].origin == was.origin
  }

  for edit hole in @holes {
    if hole.is_open() and not hole.is_attended { hole.ice += 1 }
    hole.is_attended = false
  }

  for edit ground in @grounds { ground.fish = min(ground.fish + 1, most_fish) }
  @spread += drift
}
