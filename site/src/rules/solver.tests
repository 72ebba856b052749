import ./fjord { first_seed, last_seed }

// slow/every_fjord.stet tries all of them.
test "a hundred fjords from all over the page's range can be won" {
  set_time_limit(2m)
  seed = first_seed + each(0..=100) * (last_seed - first_seed) / 100
  expect can_win(Fjord.from_seed(seed))
}

test "two of the hardest fjords can be won" {
  set_time_limit(2m)
  expect can_win(Fjord.from_seed(each(369_732, 779_702)))
}

test "a fjord with no fish can't be won" {
  expect not can_win(Fjord { ..Fjord.from_seed(first_seed), grounds: [] })
}
