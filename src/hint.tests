import random
import ./app { App }
import ./puzzle
import ./rock { Rock }
import ./slice { Direction }
import ./slice_id { SliceId }

fn follow(edit crossing: Crossing, leg: Hint) {
  expect leg.trail[0] == crossing.pose.spot
  for spot in leg.trail[1..] {
    direction = Direction.all.first_where(each_way => crossing.pose.spot.neighbor(each_way) == spot)
      else panic("the trail has a gap")
    expect crossing.attempt(:step(direction))
  }

  turns = leg.turns else return
  for _ in 0..turns.count { expect crossing.attempt(:turn(turns.spin)) }
}

test "following the hints crosses each rock at par" {
  set_time_limit(120s)
  var rng = random.new(2)
  var crossing = Crossing.new(puzzle.generate(each(Rock.all), edit rng))
  while not crossing.is_across() { follow(edit crossing, next_leg(crossing)) }
  expect crossing.turns == crossing.fewest_turns
}

// The generator's first try at each of these misses its target. The last is too hard.
test "a slice that's hard to tune is still within 2 of its target, and the hints cross it at par" {
  set_time_limit(120s)
  (seed, slice_number, target) = each((644, 4, 26), (0, 4, 26), (4, 5, 34), (160, 1, 8))
  var crossing = App.new(SliceId(seed, slice_number)).crossing
  expect target - 2 <= crossing.fewest_turns <= target + 2
  while not crossing.is_across() { follow(edit crossing, next_leg(crossing)) }
  expect crossing.turns == crossing.fewest_turns
}
