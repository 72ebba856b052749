// The polar bear, and the scent that leads it to a hole.
import ./sea { Count, Sea, den }

// Of two holes, the one with the greater `last_visit` was come up in later.
pub data Scent { amount: Count = 0, last_visit: Count = 0 }

// The bear lies at the hole `at`, or is away. There's a scent for each hole that the fjord has,
// even one that has yet to open, and `visits` counts the times that any has been added to.
pub type Bear {
  pub readonly at: Int? = none,
  pub readonly scents: List<Scent>,
  pub readonly visits: Count = 0,
}
  // Of two holes with scent, one was always come up in later than the other.
  claim every scent in @scents { scent.last_visit <= @visits }
  claim every i, a in @scents {
    every j, b in @scents { i == j or a.amount == 0 or a.last_visit != b.last_visit }
  }

pub fn Bear.new(hole_count: Size) -> Bear { Bear { scents: List.filled(hole_count, Scent {}) } }

// A seal has come up in a hole. The snow over the den keeps its scent in.
pub fn Bear.add_scent(edit self, hole: Int, amount: Count) {
  if hole == den { return }
  @scents[hole] = Scent { amount: @scents[hole].amount + amount, last_visit: @visits + 1 }
  @visits += 1
}

// `sea` is as it is once the night's ice has thickened.
pub fn Bear.pass_night(edit self, sea: Sea, is_gale: Bool) {
  spec was = old @scents
  claim @scents.size == was.size and every hole, scent in was {
    found = amount_left(scent, sea, hole, is_gale)
    @scents[hole] == Scent { ..scent, amount: max(found - 1, 0) } and match @at {
      none => found == 0
      some(at) => hole == at
        or found < amount_left(was[at], sea, at, is_gale)
        or (found == amount_left(was[at], sea, at, is_gale)
          and scent.last_visit < was[at].last_visit)
    }
  }

  claim if @at is some(at) {
    0 <= at < was.size and amount_left(was[at], sea, at, is_gale) > 0
  }

  for hole, edit scent in @scents {
    if is_gale or not sea.is_open(hole) { scent.amount = 0 }
  }

  @at = strongest(@scents)
  for edit scent in @scents { scent.amount = max(scent.amount - 1, 0) }
}

spec fn amount_left(scent: Scent, sea: Sea, hole: Int, is_gale: Bool) -> Int {
  if is_gale or not sea.is_open(hole) { 0 } else { scent.amount }
}

fn strongest(scents: [Scent]) -> Int? {
  claim if result is some(hole) {
    0 <= hole < scents.size
      and scents[hole].amount > 0
      and every other in scents { not is_stronger(other, scents[hole]) }
  } else {
    every scent in scents { scent.amount == 0 }
  }

  var found: Int? = none
  for hole, scent in scents {
    if scent.amount == 0 { continue }
    if found is some(other) and not is_stronger(scent, scents[other]) { continue }
    found = hole
  }

  found
}

fn is_stronger(scent: Scent, other: Scent) -> Bool {
  (scent.amount, scent.last_visit) > (other.amount, other.last_visit)
}
