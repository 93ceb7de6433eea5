// Why the search finds a way whenever there is one, and why no way has fewer turns.
//
// The search labels each key with the turns that it took to get there. Once every move has been
// tried from all the keys below some label, and none of them is across, any way across has to leave
// them, which takes at least that many turns.
part of search

spec data TurnsTaken { count: Int }

spec fn cost(move: Move) -> Int {
  if move is :turn(_) { 1 } else { 0 }
}

// The pose that stands for a key, which is the one in the first quarter turn.
spec fn pose_of(at: Int) -> Pose {
  index = at.floor_mod(key_count) / 18
  Pose { spot: slice.Spot { x: index % 78, y: index / 78 }, angle: at.floor_mod(18) }
}

spec fn key_after(ground: Slice, at: Int, move: Move) -> Int? {
  opaque
  next = try ground.after(pose_of(at), move)
  key(next)
}

spec fn is_goal(at: Int) -> Bool {
  opaque
  slice.is_at_far_edge(pose_of(at))
}

proof fn a_key_moves_with_its_poses(ground: Slice, pose: Pose, move: Move) {
  claim match ground.after(pose, move) {
    some(next) => key_after(ground, key(pose), move) == some(key(next))
    none => key_after(ground, key(pose), move) is none
  }

  prove pose_of(key(pose)) == Pose { spot: pose.spot, angle: pose.angle % 18 }
}

// A move and its opposite do to keys what they do to poses.
proof fn keys_mirror_a_move(ground: Slice, pose: Pose, move: Move) {
  require ground.can_stand(pose)

  claim match ground.after(pose, move) {
    some(next) => key_after(ground, key(pose), move) == some(key(next))
      and key_after(ground, key(next), slice.opposite(move)) == some(key(pose))
    none => key_after(ground, key(pose), move) is none
  }

  a_key_moves_with_its_poses(ground, pose, move)
  slice.the_opposite_move_leads_back(ground, pose, move)
}

proof fn same_key_same_ways(ground: Slice, a: Pose, b: Pose, moves: [Move]) {
  require key(a) == key(b) and leads_across(ground, a, moves)

  claim leads_across(ground, b, moves)

  move = moves.first() else :step(:left)
  a_key_moves_with_its_poses(ground, a, move)
  if moves.size > 0
      and ground.after(a, move) is some(next_a)
      and ground.after(b, move) is some(next_b) {
    same_key_same_ways(ground, next_a, next_b, moves[1..])
  }
}

spec fn is_seen(arrivals: [Arrival], at: Int) -> Bool {
  0 <= at < arrivals.size and arrivals[at] is not :unseen
}

spec fn turns_to(arrivals: [Arrival], at: Int) -> Int {
  if 0 <= at < arrivals.size and arrivals[at] is :by_move(_, taken) { taken.count } else { 0 }
}

// Whether each arrival came from a key that was seen, and has that key's label plus its move's
// cost.
spec fn is_traceable(ground: Slice, from: Pose, arrivals: [Arrival]) -> Bool {
  arrivals.size == key_count and every at in 0..arrivals.size {
    match arrivals[at] {
      :unseen => true
      :at_start => at == key(from)
      :by_move(move, taken) => key_after(ground, at, slice.opposite(move)) is some(before)
        and is_seen(arrivals, before)
        and taken.count == turns_to(arrivals, before) + cost(move)
    }
  }
}

// Whether the move is refused, or leads to a key that has been reached at least as cheaply.
spec fn is_tried(ground: Slice, arrivals: [Arrival], at: Int, move: Move) -> Bool {
  if key_after(ground, at, move) is some(next) {
    is_seen(arrivals, next) and turns_to(arrivals, next) <= turns_to(arrivals, at) + cost(move)
  } else {
    true
  }
}

spec fn is_walked(ground: Slice, arrivals: [Arrival], at: Int) -> Bool {
  not is_goal(at)
    and every direction: Direction { is_tried(ground, arrivals, at, :step(direction)) }
}

spec fn is_turned(ground: Slice, arrivals: [Arrival], at: Int) -> Bool {
  is_tried(ground, arrivals, at, :turn(:clockwise))
    and is_tried(ground, arrivals, at, :turn(:counterclockwise))
}

spec fn is_done_below(ground: Slice, arrivals: [Arrival], turns: Int) -> Bool {
  every at in 0..arrivals.size {
    if is_seen(arrivals, at) and turns_to(arrivals, at) < turns {
      is_walked(ground, arrivals, at) and is_turned(ground, arrivals, at)
    }
  }
}

// Whether the layer has a pose for each key with this label, and for no other.
spec fn is_layer(ground: Slice, arrivals: [Arrival], turns: Int, layer: [Pose]) -> Bool {
  (every pose in layer {
    ground.can_stand(pose)
      and is_seen(arrivals, key(pose))
      and turns_to(arrivals, key(pose)) == turns
  })
    and every at in 0..arrivals.size {
      if is_seen(arrivals, at) and turns_to(arrivals, at) == turns {
        any pose in layer { key(pose) == at }
      }
    }
}

// What holds throughout the search, while it works on the layer that took this many turns.
spec fn is_underway(
  ground: Slice,
  from: Pose,
  arrivals: [Arrival],
  turns: Int,
  layer: [Pose],
  next_layer: [Pose],
) -> Bool {
  is_traceable(ground, from, arrivals)
    and arrivals[key(from)] is :at_start
    and is_done_below(ground, arrivals, turns)
    and is_layer(ground, arrivals, turns, layer)
    and is_layer(ground, arrivals, turns + 1, next_layer)
    and every at in 0..arrivals.size { turns_to(arrivals, at) <= turns + 1 }
    and turns >= 0
}

spec fn is_walking(
  ground: Slice,
  from: Pose,
  arrivals: [Arrival],
  turns: Int,
  layer: [Pose],
  walked: Int,
) -> Bool {
  is_underway(ground, from, arrivals, turns, layer, [])
    and 0 <= walked <= layer.size
    and every i in 0..walked { is_walked(ground, arrivals, key(layer[i])) }
}

spec fn is_turning(
  ground: Slice,
  from: Pose,
  arrivals: [Arrival],
  turns: Int,
  layer: [Pose],
  turned: Int,
  next_layer: [Pose],
) -> Bool {
  is_underway(ground, from, arrivals, turns, layer, next_layer)
    and 0 <= turned <= layer.size
    and (every i in 0..layer.size { is_walked(ground, arrivals, key(layer[i])) })
    and every i in 0..turned { is_turned(ground, arrivals, key(layer[i])) }
}

proof fn a_way_leaves_what_is_done(
  ground: Slice,
  arrivals: [Arrival],
  turns: Int,
  pose: Pose,
  moves: [Move],
) {
  require is_done_below(ground, arrivals, turns)
  require is_seen(arrivals, key(pose)) and leads_across(ground, pose, moves)

  claim turns_to(arrivals, key(pose)) + turns_in(moves) >= turns

  move = moves.first() else :step(:left)
  a_key_moves_with_its_poses(ground, pose, move)
  if turns_to(arrivals, key(pose)) < turns
      and moves.size > 0
      and ground.after(pose, move) is some(next) {
    a_way_leaves_what_is_done(ground, arrivals, turns, next, moves[1..])
  }
}

proof fn no_way_is_shorter(ground: Slice, from: Pose, arrivals: [Arrival], turns: Int) {
  require arrivals.size == key_count and arrivals[key(from)] is :at_start
  require is_done_below(ground, arrivals, turns)

  claim needs_turns(ground, from, turns)

  prove every way: Way {
    if leads_across(ground, from, way.moves) { turns_in(way.moves) >= turns }
  } by {
    a_way_leaves_what_is_done(ground, arrivals, turns, from, way.moves)
  }
}

// With no layer left, the keys are done below any label at all, so no count of turns is enough.
proof fn no_way_is_left(ground: Slice, from: Pose, arrivals: [Arrival], turns: Int) {
  require is_underway(ground, from, arrivals, turns, [], [])

  claim is_cut_off(ground, from)

  prove every way: Way { not leads_across(ground, from, way.moves) } by {
    a_way_leaves_what_is_done(ground, arrivals, turns_in(way.moves) + 1, from, way.moves)
  }
}
