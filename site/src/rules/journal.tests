fn journal_of(turns: [List<Move>]) -> Journal {
  Journal { seed: 1, turns: turns.map(moves => Turn { moves }) }
}

test "a journal reads back as it was written" (journal: Journal) {
  expect json.try_decode<Journal>(json.encode(journal)) == journal
}

test "undo takes back a whole turn, and does nothing at the start" {
  var journal = journal_of([[:swim(1)], [:swim(0), :sleep]])
  journal.undo()
  expect journal.game().day == 1 and journal.game().mother.at == 1
  journal.undo()
  journal.undo()
  expect journal == journal_of([])
}

test "a damaged journal plays as far as it makes sense, and goes on from there" {
  var journal = journal_of([[:swim(1)], [:swim(0), :swim(99)], [:sleep]])
  expect journal.game().day == 1 and journal.game().mother.at == 1
  journal.record([:swim(0)])
  journal.record([:set_out])
  expect journal == journal_of([[:swim(1)], [:swim(0)]])
}

test "rewinding goes back to a morning" {
  var journal = journal_of([[:swim(1)], [:sleep], [:swim(0)], [:swim(1), :sleep], [:sleep]])
  journal.rewind(2)
  expect journal == journal_of([[:swim(1)], [:sleep]])
  journal.rewind(3)
  expect journal == journal_of([])
}

test "any journal at all loads, and takes another night unless its winter is over" (
  saved: Journal,
) {
  var journal = copy saved
  journal.record([:sleep])
  expect journal.game() == (saved.game().after([:sleep]) else saved.game())
}

// Only the moves are saved, so a change to a fjord or a rule would quietly cut a player's game
// short.
test "a game that was saved before still loads as it was left" {
  saved = [
    `{"seed":1,"turns":[{"moves":[{"swim":1},{"swim":4}]},{"moves":["fish"]},`,
    `{"moves":[{"swim":1},{"swim":0},"sleep"]},{"moves":["take_pup"]},{"moves":[{"swim":1}]},`,
    `{"moves":[{"swim":0}]},{"moves":["leave_pup"]},{"moves":[{"swim":8}]},{"moves":["fish"]},`,
    `{"moves":[{"swim":0},"sleep"]},{"moves":[{"swim":1},{"swim":4}]},{"moves":["fish"]},`,
    `{"moves":[{"swim":1},{"swim":0},"sleep"]},{"moves":[{"swim":8}]},{"moves":["fish"]},`,
    `{"moves":[{"swim":0},"sleep"]},{"moves":[{"swim":1},{"swim":4},{"swim":14}]}]}`,
  ].join("")
  game = json.decode<Journal>(saved).game()
  expect (game.day, game.strength, game.mother_fat, game.pup_fat) == (5, 20, 6, 11)
  expect game.pup.breath == 120 and game.sea.holes[game.mother.at].name == "Groan"
  expect not game.has_bear()
}
