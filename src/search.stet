// Finds a way across by trying every spot at every angle that the mote can reach.
part proofs/search

import ./optics
import ./slice {
  Direction, Move, Pose, Slice, Spin, Way, is_cut_off, leads_across, needs_turns, turns_in,
}

// How the search first came to a key. Only the proof needs to know how many turns that took.
type Arrival = unseen | at_start | by_move(Move, ProofOnly<TurnsTaken>)

// Poses that are a quarter turn apart see the same light, so they share a key.
const key_count = slice.width * slice.height * optics.quarter_turn

fn key(pose: Pose) -> Size {
  pose.spot.index() * optics.quarter_turn + pose.angle % optics.quarter_turn
}

// Returns a way across that has the fewest turns, or none if there's no way.
pub fn way_across(ground: Slice, from: Pose) -> List<Move>? {
  require ground.can_stand(from)

  claim if result is some(way) { leads_across(ground, from, way) }
  claim if result is some(way) { needs_turns(ground, from, turns_in(way)) }
  claim if result is none { is_cut_off(ground, from) }

  var arrivals = List.filled(key_count, Arrival.unseen), layer: List<Pose> = [from]
  arrivals[key(from)] = :at_start
  spec var turns = 0

  // Each layer has the poses that take one more turn than those of the layer before.
  while not layer.is_empty() {
    invariant is_walking(ground, from, arrivals, turns, layer, 0)

    var walked = 0
    while walked < layer.size {
      invariant is_walking(ground, from, arrivals, turns, layer, walked)

      pose = layer[walked]
      walked += 1
      if pose.spot.is_across() {
        // No earlier layer got across.
        proof no_way_is_shorter(ground, from, arrivals, turns)
        return retrace(ground, arrivals, pose, proof_only(from))
      }

      for tried, direction in Direction.all {
        invariant is_walking(ground, from, arrivals, turns, layer, walked - 1)
        invariant walked <= layer.size and layer[walked - 1] == pose
        invariant every earlier: Direction {
          if Int(earlier) < tried { is_tried(ground, arrivals, key(pose), :step(earlier)) }
        }

        proof keys_mirror_a_move(ground, pose, :step(direction))
        if discover(ground, edit arrivals, pose, :step(direction)) is some(next) {
          layer.push(next)
        }
      }
    }

    var next_layer = List<Pose>()
    for turned, pose in layer {
      invariant is_turning(ground, from, arrivals, turns, layer, turned, next_layer)

      for tried, spin in Spin.all {
        invariant is_turning(ground, from, arrivals, turns, layer, turned, next_layer)
        invariant every earlier: Spin {
          if Int(earlier) < tried { is_tried(ground, arrivals, key(pose), :turn(earlier)) }
        }

        proof keys_mirror_a_move(ground, pose, :turn(spin))
        if discover(ground, edit arrivals, pose, :turn(spin)) is some(next) {
          next_layer.push(next)
        }
      }
    }

    layer = next_layer
    spec turns += 1
  }

  proof no_way_is_left(ground, from, arrivals, turns)
  none
}

// Returns where the move leads, if it's allowed and nothing has led there before.
fn discover(ground: Slice, edit arrivals: [Arrival], pose: Pose, move: Move) -> Pose? {
  next = try ground.after(pose, move)
  if arrivals[key(next)] is not :unseen { return none }
  arrivals[key(next)] =
    :by_move(move, proof_only(TurnsTaken { count: turns_to(arrivals, key(pose)) + cost(move) }))
  next
}

// Returns the moves that led to `end`, from where the search began.
fn retrace(ground: Slice, arrivals: [Arrival], end: Pose, from: ProofOnly<Pose>) -> List<Move> {
  proved require is_traceable(ground, from, arrivals)
  proved require ground.can_stand(end) and end.spot.is_across() and is_seen(arrivals, key(end))

  claim leads_across(ground, from, result) and turns_in(result) == turns_to(arrivals, key(end))

  var moves = List<Move>(), pose = end
  while arrivals[key(pose)] is :by_move(move, _) {
    invariant ground.can_stand(pose) and is_seen(arrivals, key(pose))
    invariant leads_across(ground, pose, moves.reversed())
    invariant turns_to(arrivals, key(pose)) + turns_in(moves) == turns_to(arrivals, key(end))

    proof slice.the_opposite_move_leads_back(ground, pose, slice.opposite(move))
    proof a_key_moves_with_its_poses(ground, pose, slice.opposite(move))
    moves.push(move)
    pose = ground.after(pose, slice.opposite(move)) else panic("the opposite move leads back")
  }

  proof same_key_same_ways(ground, pose, from, moves.reversed())
  moves.reversed()
}

pub fn turn_count(moves: [Move]) -> Size { moves.count(move => move is :turn(_)) }
