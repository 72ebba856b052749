import ./sea { Hole, Spot }

// Hole 1 is `gap` meters from the den.
fn two_holes(gap: Int, ice: sea.Ice = 0) -> Sea {
  Sea(
    [
      Hole { name: "Den", origin: Spot { x: 0, y: 0 } },
      Hole { name: "Other", origin: Spot { x: gap, y: 0 }, ice },
    ],
    [],
  )
}

fn outcome(seal: Seal, ice: Sea) -> Outcome { seal.plan_swim(ice, den, 1, seal.breath).outcome }

test "a seal spends her whole breath on a hole that she knows, and no more" {
  mother = Seal.grown(200, two_holes(200))
  expect outcome(mother, two_holes(200)) == :arrives
  expect outcome(mother, two_holes(201)) == :turns_back(100)
}

test "she keeps half her breath on the way to a hole that she has never seen" {
  young = Seal.newborn(201)
  expect outcome(young, two_holes(100)) == :arrives
  expect outcome(young, two_holes(101)) == :turns_back(100)
}

test "she comes back from a hole that turns out to be shut" {
  expect outcome(Seal.newborn(200), two_holes(70, ice: 5)) == :turns_back(70)
}

test "a pup learns a hole by coming up in it, and not by trying for it" {
  ice = two_holes(120)
  mother = Seal.grown(240, ice)
  var pup = Seal.newborn(110)
  pup.swim(ice, mother.plan_swim(ice, den, 1, pup.breath))
  expect pup.at == den and pup.known == [den]

  pup.grow_lungs(50, 120)
  pup.swim(ice, mother.plan_swim(ice, den, 1, pup.breath))
  expect pup.at == 1 and pup.known == [den, 1] and pup.breath == 120
}
