// A slice of rock on a glass slide, and the rules for moving on it.
part proofs/slice

import ./optics { Angle, Grain, Phase }

// Spots are square, and a terminal shows two of them in each character.
pub const width = 78
pub const height = 36

pub type Column = Int where 0 <= it < width
pub type Row = Int where 0 <= it < height
pub data Spot { x: Column, y: Row }

pub table Direction | dx: Int | dy: Int {
  left              | -1      | 0
  right             | 1       | 0
  up                | 0       | -1
  down              | 0       | 1
}

pub table Spin     | notches: Int {
  clockwise        | 1
  counterclockwise | -1
}

pub type Move = step(Direction) | turn(Spin)

// Where the mote is, and how the stage is turned.
pub data Pose { spot: Spot, angle: Angle }

// The mote starts on the left edge, and is across when it reaches the right one.
pub const start = Pose { spot: Spot { x: 0, y: height / 2 }, angle: 0 }

pub fn Spot.is_across(self) -> Bool { @x == width - 1 }

pub fn Spot.neighbor(self, direction: Direction) -> Spot? {
  Spot { x: try Column.of(@x + direction.dx), y: try Row.of(@y + direction.dy) }
}

// The spot's position in a list of all spots, row by row.
pub fn Spot.index(self) -> Size { @y * width + @x }

pub fn all_spots() -> List<Spot> {
  List.filled_by(width * height, index => Spot { x: index % width, y: index / width })
}

// `ground` has what's under each spot, which is none for bare glass.
pub type Slice { ground: List<Grain?> } where ground.size == width * height

pub fn Slice.bare() -> Slice { Slice { ground: List.filled(width * height, none) } }

pub fn Slice.grain_at(self, spot: Spot) -> Grain? { @ground[spot.index()] }

pub fn Slice.lay(edit self, spot: Spot, grain: Grain) {
  // No two spots share their ground.
  claim every other: Spot {
    @grain_at(other) == if other == spot { some(grain) } else { (old self).grain_at(other) }
  }

  @ground[spot.index()] = grain
}

// Returns the first spot in this direction that's on another grain or stripe, or on glass.
pub fn Slice.next_border(self, from: Spot, direction: Direction) -> Spot? {
  var spot = from
  while @grain_at(spot) == @grain_at(from) { spot = try spot.neighbor(direction) }
  spot
}

// Returns the id of each crystal, once.
pub fn Slice.crystal_ids(self) -> List<Size> {
  Set.of(@ground.filter_map(grain => grain?.id)).keys()
}

pub fn Slice.set_extinction(edit self, id: Size, extinction: Phase) {
  for index in 0..@ground.size {
    if @ground[index] is some(grain) and grain.id == id {
      @ground[index] = Grain { ..grain, extinction }
    }
  }
}

// Glass is dark at every angle.
pub fn Slice.can_stand(self, pose: Pose) -> Bool {
  claim result == not (@grain_at(pose.spot) is some(grain) and grain.light(pose.angle) == :bright)

  grain = @grain_at(pose.spot) else return true
  grain.light(pose.angle) is :dark | :dim
}

// Returns where a move leads, or none if it's refused.
pub fn Slice.after(self, pose: Pose, move: Move) -> Pose? {
  claim if result is some(next) { @can_stand(next) }

  next = match move {
    :step(direction) => Pose { ..pose, spot: try pose.spot.neighbor(direction) }
    :turn(spin) => Pose { ..pose, angle: optics.turned(pose.angle, spin.notches) }
  }

  if @can_stand(next) { next } else { none }
}

// The claims' own word for being across, which `Spot.is_across` is checked against.
pub spec fn is_at_far_edge(pose: Pose) -> Bool { pose.spot.x == width - 1 }

// Whether all of these moves are allowed, one after another, and end on the far edge.
pub spec fn leads_across(slice: Slice, pose: Pose, moves: [Move]) -> Bool {
  if moves.size == 0 { return is_at_far_edge(pose) }
  slice.after(pose, moves[0]) is some(next) and leads_across(slice, next, moves[1..])
}

// Where these moves lead, or none if one of them is refused.
pub spec fn pose_after(slice: Slice, pose: Pose, moves: [Move]) -> Pose? {
  if moves.size == 0 { return pose }
  pose_after(slice, try slice.after(pose, moves[0]), moves[1..])
}

// A list of moves of any length, for claims about every way that a player could try.
pub spec data Way { moves: List<Move> }

pub spec fn turns_in(moves: [Move]) -> Int { moves.count(move => move is :turn(_)) }

pub spec fn is_cut_off(slice: Slice, pose: Pose) -> Bool {
  every way: Way { not leads_across(slice, pose, way.moves) }
}

// Whether every way across takes at least this many turns.
pub spec fn needs_turns(slice: Slice, pose: Pose, turns: Int) -> Bool {
  every way: Way {
    if leads_across(slice, pose, way.moves) { turns_in(way.moves) >= turns }
  }
}

pub fn Slice.is_way_across(self, from: Pose, moves: [Move]) -> Bool {
  claim result == leads_across(self, from, moves)

  var pose = from
  for move in moves { pose = @after(pose, move) else return false }

  pose.spot.is_across()
}

// Returns the spot after each of these moves, which all have to be allowed.
pub fn Slice.spots_along(self, from: Pose, moves: [Move]) -> List<Spot> {
  claim if moves.all(move => move is :step(_)) {
    every spot in result { @can_stand(Pose { spot, angle: from.angle }) }
  }

  var pose = from, spots = List<Spot>()
  for move in moves {
    invariant if moves.all(other => other is :step(_)) {
      pose.angle == from.angle
        and every spot in spots { @can_stand(Pose { spot, angle: from.angle }) }
    }

    pose = @after(pose, move) else panic("the moves are allowed")
    spots.push(pose.spot)
  }

  spots
}

// Returns the pose from which these moves lead to `end`, or none if there's no such pose.
pub fn Slice.pose_before(self, end: Pose, moves: [Move]) -> Pose? {
  require @can_stand(end)

  claim if result is some(first) { @can_stand(first) and pose_after(self, first, moves) == end }
  claim every first: Pose {
    if @can_stand(first) and pose_after(self, first, moves) == end { result == first }
  }

  var pose = end
  for at, move in reverse moves {
    invariant @can_stand(pose) and pose_after(self, pose, moves[at..]) == end
    invariant every first: Pose {
      if @can_stand(first) and pose_after(self, first, moves) == end {
        pose_after(self, first, moves[..at]) == pose
      }
    }

    prove every first: Pose {
      if @can_stand(first) and pose_after(self, first, moves[..at + 1]) == pose {
        @after(pose, opposite(move)) is some(earlier)
          and pose_after(self, first, moves[..at]) == earlier
      }
    } by {
      moves_join(self, first, moves[..at], [move])
      if pose_after(self, first, moves[..at]) is some(earlier) {
        the_opposite_move_leads_back(self, earlier, move)
      }
    }

    pose = try @after(pose, opposite(move))
  }

  pose
}

pub table opposite(move: Move) -> Move {
  :step(:left)             => :step(:right)
  :step(:right)            => :step(:left)
  :step(:up)               => :step(:down)
  :step(:down)             => :step(:up)
  :turn(:clockwise)        => :turn(:counterclockwise)
  :turn(:counterclockwise) => :turn(:clockwise)
}
