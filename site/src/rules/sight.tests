import ./helpers
import ./sea { den }

test "the young seal sees its own holes, and strange ones within half a breath of it" {
  game = helpers.spring(lessons: 16).after([:set_out]) else panic("it didn't set out")
  expect game.pup.breath == 240 and game.pup.known == [den, 1] and grounds_on_map(game) == 1
  expect is_in_sight(game, 2) and is_ground_in_sight(game, 1)
  expect game.after([:swim(2)])?.pup.known == [den, 1, 2]

  untaught = helpers.spring(lessons: 2).after([:set_out]) else panic("it didn't set out")
  expect is_in_sight(untaught, 1) and is_ground_in_sight(untaught, 0)
  expect not is_in_sight(untaught, 2) and not is_ground_in_sight(untaught, 1)
}
