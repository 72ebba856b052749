fn small_sea() -> Sea {
  Sea(
    [
      Hole { name: "Den", origin: Spot { x: 0, y: 0 } },
      Hole { name: "Near", origin: Spot { x: 60, y: -80 }, ice: 2 },
      Hole { name: "Far", origin: Spot { x: 300, y: -80 }, ice: 4 },
    ],
    [Ground { name: "Bank", middle: Spot { x: 240, y: -80 }, fish: 7 }],
  )
}

test "a hole gains one step of ice for each day that nobody attends it" {
  var sea = small_sea()
  sea.scrape(den)
  sea.pass_night(0)
  expect sea.holes.map(hole => Int(hole.ice)) == [0, 3, 5]
  sea.scrape(1)
  sea.pass_night(0)
  expect sea.holes.map(hole => Int(hole.ice)) == [1, 0, 5]
}

test "a hole shuts on its fifth unattended night, and warns of it the day before" {
  var sea = small_sea()
  for _ in 0..4 {
    expect not sea.holes[den].shuts_tonight()
    sea.pass_night(0)
  }

  expect sea.is_open(den) and sea.holes[den].shuts_tonight()
  sea.pass_night(0)
  expect sea.open_count() == 0 and not sea.holes[den].shuts_tonight()
}

test "drift widens the gaps, and can carry a hole off its fishing ground" {
  var sea = small_sea()
  expect (sea.gap(den, 1), sea.gap(1, 2)) == (100, 240)
  expect sea.ground_under(2) == 0 and sea.ground_under(1) is none
  sea.pass_night(10)
  expect (sea.gap(den, 1), sea.gap(1, 2)) == (110, 264)
  expect sea.spot(2) == Spot { x: 330, y: -88 } and sea.spot(den) == Spot { x: 0, y: 0 }
  expect sea.ground_under(2) is none
}

test "one fish comes back each night, until the ground is full" {
  var sea = small_sea()
  sea.take_fish(0, 1)
  for expected in [7, 8, 8] {
    sea.pass_night(0)
    expect sea.grounds[0].fish == expected
  }
}
