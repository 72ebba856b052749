import ./fjord { first_seed, last_bear_seed, last_seed }
import ./helpers

// slow/every_fjord.stet tries all of them.
test "a hundred fjords from all over the page's range can be won" {
  set_time_limit(2m)
  seed = first_seed + each(0..=100) * (last_seed - first_seed) / 100
  expect can_win(Fjord.from_seed(seed))
}

test "a hundred fjords from all over the bear's range can be won with it" {
  set_time_limit(2m)
  seed = first_seed + each(0..=100) * (last_bear_seed - first_seed) / 100
  expect can_win(Fjord.from_seed(seed), has_bear: true)
}

test "two of the hardest fjords can be won" {
  set_time_limit(2m)
  expect can_win(Fjord.from_seed(each(369_732, 779_702)))
}

test "a fjord with no fish can't be won" {
  expect not can_win(Fjord { ..Fjord.from_seed(first_seed), grounds: [] })
}

test "a swim that no press would make doesn't count toward a win" {
  start = Game(helpers.straight_fjord())
  expect after_presses(start, [:swim(helpers.bank), :swim(helpers.far)]) is not none
  expect start.after([:swim(helpers.far)]) is not none
  expect after_presses(start, [:swim(helpers.far)]) is none
}
