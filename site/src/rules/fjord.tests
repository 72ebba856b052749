test "a seed always gives the same fjord, and another seed gives another" {
  expect Fjord.from_seed(7) == Fjord.from_seed(7)
  expect Fjord.from_seed(7) != Fjord.from_seed(8)
}

test "every fjord has room between its holes, and a first swim for the pup" (seed: u32) {
  fjord = Fjord.from_seed(seed)
  spots = (fjord.holes + fjord.cracks).map(hole => hole.origin)
  expect spots.size == 17 and spots[sea.den] == Spot { x: 0, y: 0 }
  expect spots[0].distance_to(spots[1]) <= 86
  for i in 1..spots.size { expect 80 <= clearance(spots[i], spots[..i]) <= 170 }
}

test "each ground has a hole over it all winter, and the den has no fish" (seed: u32) {
  var ice = Fjord.from_seed(seed).first_ice()
  for _ in 0..3 {
    under = List.filled_by(ice.holes.size, hole => ice.ground_under(hole))
    expect under[sea.den] is none
    for ground in 0..4 { expect under.has(ground) }
    ice.pass_night(14)
  }
}

test "every fjord starts with 6 fish on each ground, and no more than a step of ice" (seed: Int) {
  fjord = Fjord.from_seed(seed)
  expect fjord.grounds.map(ground => Int(ground.fish)) == [6, 6, 6, 6]
  expect fjord.holes.all(hole => hole.ice <= 1)
  expect fjord.cracks.map(hole => Int(hole.ice)) == [1, 1, 1]
}

// One number that depends on every place in a fjord, and on each hole's ice.
fn fingerprint(fjord: Fjord) -> Int {
  numbers = (fjord.holes + fjord.cracks).flat_map(hole => [hole.origin.x, hole.origin.y, hole.ice])
    + fjord.grounds.flat_map(ground => [ground.middle.x, ground.middle.y])
  var sum = 0
  for number in numbers { sum = (sum * 31 + number).floor_mod(1_000_003) }
  sum
}

// If this fails, players' saves no longer fit their fjords, and slow/every_fjord.stet is out of
// date.
test "the seeds give the fjords that they always have" {
  expect [1, 2, 654_321, last_seed].map(seed => fingerprint(Fjord.from_seed(seed)))
    == [769_455, 409_067, 9_277, 247_717]
}

test "the rolls draw every fjord but the first, or with the bear every one of its own" {
  for (has_bear, last) in [(false, 1_000_001), (true, 10_001)] {
    expect [0, 1, rolls - 1].map(roll => seed_to_start(none, has_bear, roll)) == [2, 3, last]
  }
}
