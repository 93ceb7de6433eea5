import ./samples { bands }

test "a slice with no way across, or nowhere to start, isn't a puzzle" {
  expect Puzzle.of(bands([(:olivine, 0), (:olivine, 4)])) is not none
  expect Puzzle.of(bands([(:olivine, 0), (:olivine, 5)])) is none

  var covered = Slice.bare()
  covered.lay(start.spot, optics.Grain { id: 0, mineral: :olivine, extinction: 3 })
  expect Puzzle.of(covered) is none
}

fn generate_by_seed(kind: Rock, seed: Int) -> Puzzle {
  var rng = random.new(seed)
  generate(kind, edit rng)
}

// Not every seed does so well. test/par.stet tries more of them.
test "with seed 1, each rock's puzzle takes about as many turns as it should, and leads over a twin" {
  set_time_limit(120s)
  kind = each(Rock.all)
  puzzle = generate_by_seed(kind, 1)
  expect puzzle.ground.is_way_across(start, puzzle.solution)
  expect (puzzle.par() - kind.target).abs() <= 1
  expect puzzle.ground.spots_along(start, puzzle.solution)
    .any(spot => { puzzle.ground.grain_at(spot)?.mineral == :plagioclase })
}

test "a seed always gives the same puzzle, and another seed gives another" {
  set_time_limit(120s)
  first = generate_by_seed(:gneiss, 7)
  expect generate_by_seed(:gneiss, 7) == first and generate_by_seed(:gneiss, 8) != first
}
