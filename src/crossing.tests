import ./samples { bands }
import ./search

fn three_bands() -> Puzzle {
  Puzzle.of(bands([(:olivine, 3), (:calcite, 6), (:quartz, 10)])) else panic("it can be crossed")
}

test "the solution gets across in the fewest turns" {
  var crossing = Crossing.new(three_bands())
  for move in three_bands().solution { expect not crossing.is_across() and crossing.attempt(move) }
  expect crossing.is_across() and crossing.turns == 7 and crossing.par == 7
}

test "a refused turn isn't counted" {
  var crossing = Crossing.new(three_bands())
  expect crossing.attempt(:turn(:clockwise)) and crossing.attempt(:step(:right))
  expect not crossing.attempt(:turn(:counterclockwise))
  expect crossing.turns == 1 and crossing.pose.angle == 1
}

test "after any moves, the search still finds a way across" (head_start: u8, moves: List<Move>) {
  puzzle = three_bands()
  var crossing = Crossing.new(puzzle)
  for move in puzzle.solution.first_items(head_start % 16) + moves { _ = crossing.attempt(move) }
  expect search.way_across(crossing.ground, crossing.pose) is not none
}

test "a crossing isn't resumed on a dark grain that's walled in" {
  var ground = Slice.bare()
  middle = slice.Spot { x: 5, y: 5 }
  for direction in slice.Direction.all {
    wall = middle.neighbor(direction) else panic("it's on the slide")
    ground.lay(wall, Grain { id: 0, mineral: :olivine, extinction: 9 })
  }

  ground.lay(middle, Grain { id: 1, mineral: :olivine, extinction: 0 })
  walled = Puzzle.of(ground) else panic("the glass leads across")
  expect Crossing.resumed(walled, Pose { spot: middle, angle: 0 }, 20) is none
  expect Crossing.resumed(walled, Pose { spot: slice.Spot { x: 5, y: 4 }, angle: 9 }, 20)?.turns
    == 20
}

test "a resumed crossing keeps its moves only if a player could have made them" {
  (turn, step) = (Move.turn(:clockwise), Move.step(:right))
  (x, angle, turns, moves, are_kept) = each(
    (1, 1, 1, [turn, step][..], true),
    (1, 1, 1, [step, turn][..], false),  // The olivine was bright before the turn.
    (0, 1, 1, [turn, step][..], false),  // They'd begin off the slide.
    (70, 0, 7, [turn; 8][..], false),    // They have more turns than were counted.
    (70, 0, 7, [turn][..], false),       // Taking this back would beat par.
    (70, 0, 8, [turn][..], true),
  )
  pose = Pose { spot: slice.Spot { x, y: 18 }, angle }
  var crossing = Crossing.resumed(three_bands(), pose, turns, moves) else panic("it's a fair place")
  expect crossing.pose == pose and crossing.turns == turns and crossing.take_back() == are_kept
}
