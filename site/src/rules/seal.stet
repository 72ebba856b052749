// A seal, what it knows of the ice, and the rule that keeps it from drowning.
import ./lengths
import ./sea { Count, Sea, den }

// A seal that doesn't arrive comes up again in the hole that it left.
pub type Outcome = arrives | turns_back(after: Count)

// One dive under the ice, from one hole toward another.
pub data Swim { from: Int, to: Int, gap: Count, outcome: Outcome }

pub fn Swim.arrives(self) -> Bool { @outcome is :arrives }

pub fn Swim.end(self) -> Int {
  if @arrives() { @to } else { @from }
}

// How far the swimmer goes between two breaths.
pub fn Swim.meters(self) -> Count {
  match @outcome {
    :arrives => @gap
    :turns_back(after) => 2 * after
  }
}

// How much of the gap is crossed before the swim ends or turns, from 0 to 1.
pub fn Swim.part_reached(self) -> F64 {
  if @outcome is :turns_back(after) { F64(after) / F64(max(@gap, 1)) } else { 1.0 }
}

// `breath` is how many meters the seal can swim on one lungful. It's at the hole `at`, and `known`
// has every hole that it has come up in.
pub type Seal { pub readonly at: Int, pub readonly breath: Count, pub readonly known: List<Int> }
  claim @known.has(@at) and @known.has(den)

  // The only hole that a seal can ever learn is the one that it's in.
  claim every method {
    every hole in @known { (old @known).has(hole) or hole == @at }
  }
  claim every method {
    every hole in old @known { @known.has(hole) }
  }

// A pup knows nothing but the den.
pub fn Seal.newborn(breath: Count) -> Seal {
  claim result.known == [den] and result.at == den

  Seal { at: den, breath, known: [den] }
}

// A grown seal knows all the holes that she has made.
pub fn Seal.grown(breath: Count, sea: Sea) -> Seal {
  var known: List<Int> = [den]
  for hole in 1..sea.holes.size { known.push(hole) }
  Seal { at: den, breath, known }
}

pub fn Seal.knows(self, hole: Int) -> Bool { @known.has(hole) }

// The young seal starts its first winter in the place where it was born.
pub fn Seal.return_to_birthplace(edit self) { @at = den }

pub fn Seal.grow_lungs(edit self, meters: Count, most: Count) {
  @breath = max(@breath, min(@breath + meters, most))
}

// How a swim will go if this seal leads it, and the party's shortest breath is `breath`. She spends
// a whole breath only on a hole that she knows, that's open, and that's near enough. On any other
// swim she keeps half of it for the way back.
pub fn Seal.plan_swim(self, sea: Sea, from: Int, to: Int, breath: Count) -> Swim {
  require sea.has_hole(from) and sea.has_hole(to)
  spec distance = lengths.gap(sea, from, to)
  claim result.from == from and result.to == to and result.gap == distance
  claim lengths.under_ice(sea, result) <= breath
  claim result.arrives()
    == (sea.is_open(to) and (if @knows(to) { distance } else { 2 * distance }) <= breath)

  gap = sea.gap(from, to)
  reach = if @knows(to) { breath } else { breath / 2 }
  outcome: Outcome = if sea.is_open(to) and gap <= reach {
    :arrives
  } else {
    :turns_back(min(gap, breath / 2))
  }

  Swim { from, to, gap, outcome }
}

// This is the one way for a seal to move under the ice, and every caller has to prove that the swim
// is safe.
pub fn Seal.swim(edit self, sea: Sea, swim: Swim) {
  // The hole to turn back to is one that this seal knows, and it's open.
  proved require swim.from == @at and @knows(swim.from) and sea.is_open(swim.from)

  // It comes up in open water before its breath runs out.
  proved require sea.has_hole(swim.to) and swim.gap == lengths.gap(sea, swim.from, swim.to)
  proved require sea.is_open(swim.end()) and lengths.under_ice(sea, swim) <= @breath
  claim @at == swim.end() and @breath == old @breath

  if not @knows(swim.end()) { @known.push(swim.end()) }
  @at = swim.end()
}
