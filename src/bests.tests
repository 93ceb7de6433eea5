fn score(turns: Int, hints: Int) -> Score { Score { par: 8, turns, hints } }

test "the fewest turns are best, and a tie goes to fewer hints" {
  var bests = Bests.new()
  for (made, best) in [
    (score(10, 0), score(10, 0)),
    (score(8, 2), score(8, 2)),
    (score(8, 1), score(8, 1)),
    (score(8, 3), score(8, 1)),
    (score(10, 0), score(8, 1)),
  ] {
    bests.record(SliceId(7, 1), made)
    expect bests.scores.get(SliceId(7, 1)) == best
  }
}

test "each seed and slice has its own best" {
  var bests = Bests.new()
  bests.record(SliceId(7, 1), score(8, 0))
  bests.record(SliceId(7, 2), score(20, 0))
  bests.record(SliceId(8, 1), score(30, 0))
  expect bests.scores.values().map(best => best.turns) == [8, 20, 30]
}
