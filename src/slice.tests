import ./samples { bands, jumbled }

fn pose_at(x: Column, angle: Angle) -> Pose { Pose { spot: Spot { x, y: 18 }, angle } }

test "a step needs a grain that's dark or dim" {
  olivine = bands([(:olivine, 3)])
  expect olivine.after(start, :step(:right)) is none
  expect olivine.after(pose_at(0, 1), :step(:right)) == pose_at(1, 1)
  expect olivine.after(pose_at(0, 21), :step(:right)) == pose_at(1, 21)
}

test "a turn that would make the grain underfoot bright is refused" {
  olivine = bands([(:olivine, 0)])
  expect olivine.after(pose_at(1, 1), :turn(:clockwise)) == pose_at(1, 2)
  expect olivine.after(pose_at(1, 2), :turn(:clockwise)) is none
  expect olivine.after(pose_at(1, 71), :turn(:counterclockwise)) == pose_at(1, 70)
  expect olivine.after(pose_at(1, 70), :turn(:counterclockwise)) is none
}

test "any turn is allowed on glass or garnet" (angle: Angle, spin: Spin) {
  expect bands([(:garnet, 0)]).after(pose_at(each(0, 1), angle), :turn(spin)) is not none
}

test "the mote can't leave the slide" {
  top_left = Pose { spot: Spot { x: 0, y: 0 }, angle: 0 }
  bottom_right = Pose { spot: Spot { x: 77, y: 35 }, angle: 0 }
  expect Slice.bare().after(top_left, :step(each(Direction.left, Direction.up))) is none
  expect Slice.bare().after(bottom_right, :step(each(Direction.right, Direction.down))) is none
}

test "a way across has no refused move, and reaches the far edge" {
  straight = List.filled(77, Move.step(:right))
  olivine = bands([(:olivine, 3)])
  expect Slice.bare().is_way_across(start, straight)
  expect not Slice.bare().is_way_across(start, straight[1..])
  expect not olivine.is_way_across(start, straight)
  expect olivine.is_way_across(start, [Move.turn(:clockwise)] + straight)
}

test "a new extinction goes to every stripe of one crystal, and nowhere else" {
  before = jumbled(:gabbro, 1)
  twin = all_spots().filter_map(spot => before.grain_at(spot)).filter(grain => grain.stripe == 7)[0]
  extinction = (twin.extinction + 5) % 18
  var after = copy before
  after.set_extinction(twin.id, extinction)
  for spot in all_spots() {
    expected = before.grain_at(spot)
      .map(grain => if grain.id == twin.id { Grain { ..grain, extinction } } else { grain })
    expect after.grain_at(spot) == expected
  }
}
