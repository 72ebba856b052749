import ./helpers { bank, far, near, played }

test "she swims home to sleep if she has the strength, and otherwise stays out" {
  expect bedtime(played([])) == [:sleep]
  expect bedtime(played([:swim(bank)])) == [:swim(den), :sleep]

  // The way home from Far costs 8. These leave her 8 and 5.
  tiring: List<Move> = [:swim(bank), :swim(den), :swim(near), :swim(bank), :fish, :swim(far)]
  expect played(tiring).strength == 8 and bedtime(played(tiring)).size == 3
  expect bedtime(played([:swim(near), :swim(den)] + tiring)) == [:sleep]
}
