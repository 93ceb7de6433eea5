// Finds a way across by trying every spot at every angle that the mote can reach.
import ./optics
import ./slice { Direction, Move, Pose, Slice, Spin }

type Arrival = unseen | at_start | by_move(Move)

// Poses that are a quarter turn apart see the same light, so they share a key.
const key_count = slice.width * slice.height * optics.quarter_turn

fn key(pose: Pose) -> Size {
  pose.spot.index() * optics.quarter_turn + pose.angle % optics.quarter_turn
}

// Returns a way across that has the fewest turns, or none if there's no way.
pub fn way_across(ground: Slice, from: Pose) -> List<Move>? {
  var arrivals = List.filled(key_count, Arrival.unseen), layer: List<Pose> = [from]
  arrivals[key(from)] = :at_start

  // Each layer has the poses that take one more turn than those of the layer before.
  while not layer.is_empty() {
    var walked = 0
    while walked < layer.size {
      pose = layer[walked]
      walked += 1
      if pose.spot.is_across() { return retrace(ground, arrivals, pose) }
      for direction in Direction.all {
        if discover(ground, edit arrivals, pose, :step(direction)) is some(next) {
          layer.push(next)
        }
      }
    }

    var next_layer = List<Pose>()
    for pose in layer {
      for spin in Spin.all {
        if discover(ground, edit arrivals, pose, :turn(spin)) is some(next) {
          next_layer.push(next)
        }
      }
    }

    layer = next_layer
  }

  none
}

// Returns where the move leads, if it's allowed and nothing has led there before.
fn discover(ground: Slice, edit arrivals: [Arrival], pose: Pose, move: Move) -> Pose? {
  next = try ground.after(pose, move)
  if arrivals[key(next)] is not :unseen { return none }
  arrivals[key(next)] = :by_move(move)
  next
}

fn retrace(ground: Slice, arrivals: [Arrival], end: Pose) -> List<Move> {
  var moves = List<Move>(), pose = end
  while arrivals[key(pose)] is :by_move(move) {
    moves.push(move)
    pose = ground.after(pose, slice.opposite(move)) else panic("a move can be taken back")
  }

  moves.reversed()
}

pub fn turn_count(moves: [Move]) -> Size { moves.count(move => move is :turn(_)) }
