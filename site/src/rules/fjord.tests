test "a seed always gives the same fjord, and another seed gives another" {
  expect Fjord.from_seed(7) == Fjord.from_seed(7)
  expect Fjord.from_seed(7) != Fjord.from_seed(8)
}

test "every fjord has room between its holes, and a first swim for the pup" (seed: u32) {
  fjord = Fjord.from_seed(seed)
  spots = (fjord.holes + fjord.cracks).map(hole => hole.origin)
  expect spots.size == 17 and spots[sea.den] == Spot { x: 0, y: 0 }
  expect spots[0].distance_to(spots[1]) <= 86
  for i in 1..spots.size { expect 80 <= clearance(spots[i], spots[..i]) <= 170 }
}

test "each ground has a hole over it all winter, and the den has no fish" (seed: u32) {
  var ice = Fjord.from_seed(seed).first_ice()
  for _ in 0..3 {
    under = List.filled_by(ice.holes.size, hole => ice.ground_under(hole))
    expect under[sea.den] is none
    for ground in 0..4 { expect under.has(ground) }
    ice.pass_night(14)
  }
}
