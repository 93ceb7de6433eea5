import ./samples { bands }

test "the next slice comes from the game's own seed, and a restart stays on it" {
  set_time_limit(120s)
  bare = Puzzle.of(bands([])) else panic("glass can be crossed")
  var game = App.with_puzzle(11, 6, bare)
  game.dash(:right)
  game.next_slice()
  seventh = App.new(11, 7).crossing
  expect game.slice_number == 7 and game.crossing.ground == seventh.ground
  game.restart()
  expect game.crossing.ground == seventh.ground
    and game.crossing.fewest_turns == seventh.fewest_turns
}

test "after the sixth rock, the first comes round again in a new slice" {
  set_time_limit(120s)
  (first, seventh) = (App.new(11, 1), App.new(11, 7))
  expect seventh.rock() == first.rock() and seventh.crossing.ground != first.crossing.ground
}
