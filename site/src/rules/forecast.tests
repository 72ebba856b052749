import ./helpers { bank, near, played }

test "a hole is lost only on the night that it shuts" {
  game = played([:swim(near), :sleep, :sleep])
  later = played([:swim(near), :sleep, :sleep, :sleep])
  expect holes_lost(game, later) == [bank] and holes_lost(later, later).is_empty()
}
