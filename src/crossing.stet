// One attempt to cross a slice. Only this module can move the mote or turn the stage.
import ./optics { Grain }
import ./puzzle { Puzzle }
import ./search
import ./slice { Move, Pose, Slice, is_cut_off, leads_across, needs_turns, pose_after, turns_in }

pub type Crossing {
  pub readonly ground: Slice,
  pub readonly par: Size,
  pub readonly pose: Pose = slice.start,
  pub readonly turns: Size = 0,

  // The moves that led here, oldest first. None of them was refused or has been taken back.
  pub readonly moves: List<Move> = [],

  // Where the first of them was made.
  pub readonly first_pose: ProofOnly<Pose> = proof_only(slice.start),

  // Some way across from here, which needn't be a best one. Each change of pose puts the moves that
  // lead back in front of it, so it's the proof that no move loses the way.
  way_on: ProofOnly<List<Move>>,
}
  // The mote never stands on a bright grain.
  claim @ground.can_stand(@pose)

  // Whatever the player has done, there's still a way across.
  claim leads_across(@ground, @pose, @way_on)

  // Nobody can beat par: the turns so far and those still needed come to at least that.
  claim needs_turns(@ground, @pose, @par - @turns)

  // Nor can they by taking moves back.
  claim can_go_back(@ground, @par, @first_pose, @moves, @pose, @turns)

  claim every method { is_same_try(self, old self) }

// Whether these moves lead from `first` to `pose`, and a player could have been there before them.
pub spec fn can_go_back(
  ground: Slice,
  par: Int,
  first: Pose,
  moves: [Move],
  pose: Pose,
  turns: Int,
) -> Bool {
  ground.can_stand(first)
    and pose_after(ground, first, moves) == pose
    and turns_in(moves) <= turns
    and needs_turns(ground, first, par - (turns - turns_in(moves)))
}

// Whether both would be just alike with all of their moves taken back.
pub spec fn is_same_try(one: Crossing, other: Crossing) -> Bool {
  one.ground == other.ground
    and one.par == other.par
    and one.first_pose == other.first_pose
    and one.turns - turns_in(one.moves) == other.turns - turns_in(other.moves)
}

// Whether just the last turn and the steps since have been taken back.
pub spec fn has_taken_back(was: Crossing, now: Crossing) -> Bool {
  kept = now.moves.size
  is_same_try(was, now)
    and kept < was.moves.size
    and now.moves == was.moves[..kept]
    and was.moves[kept] is :turn(_)
    and now.turns == was.turns - 1
}

pub fn Crossing.new(puzzle: Puzzle) -> Crossing {
  claim result.ground == puzzle.ground and result.pose == slice.start and result.turns == 0
  claim result.moves.is_empty()

  // Par can be met.
  claim leads_across(result.ground, result.pose, puzzle.solution)
    and turns_in(puzzle.solution) == result.par

  Crossing { ground: puzzle.ground, par: puzzle.par(), way_on: proof_only(puzzle.solution) }
}

// Carries on from the middle of a crossing. Returns none if no player could have been there. If no
// player could have come there by these moves, they're left out.
pub fn Crossing.resumed(puzzle: Puzzle, pose: Pose, turns: Size, moves: [Move] = []) -> Crossing? {
  spec par = turns_in(puzzle.solution)
  claim (result is not none)
    == (puzzle.ground.can_stand(pose)
      and not is_cut_off(puzzle.ground, pose)
      and needs_turns(puzzle.ground, pose, par - turns))
  claim if result is some(resumed) {
    resumed.ground == puzzle.ground
      and resumed.par == par
      and resumed.pose == pose
      and resumed.turns == turns
  }

  claim if result is some(resumed) {
    are_fair = any first: Pose { can_go_back(puzzle.ground, par, first, moves, pose, turns) }
    if are_fair { resumed.moves == moves } else { resumed.moves.is_empty() }
  }

  here = try Crossing.placed(puzzle, pose, turns)
  first = puzzle.ground.pose_before(pose, moves) else return here
  earlier_turns = Size.of(turns - search.turn_count(moves)) else return here
  proof slice.a_way_can_be_longer(puzzle.ground, first, moves, here.way_on)

  if Crossing.placed(puzzle, first, earlier_turns) is none { return here }
  Crossing { ..here, moves, first_pose: proof_only(first) }
}

// Returns a crossing with no moves to take back, or none if no player could have been there.
fn Crossing.placed(puzzle: Puzzle, pose: Pose, turns: Size) -> Crossing? {
  if not puzzle.ground.can_stand(pose) { return none }
  way = try search.way_across(puzzle.ground, pose)
  if turns + search.turn_count(way) < puzzle.par() { return none }
  Crossing {
    ground: puzzle.ground,
    par: puzzle.par(),
    pose,
    turns,
    first_pose: proof_only(pose),
    way_on: proof_only(way),
  }
}

// Wherever a player leaves off, they can carry on from just there.
pub proof fn any_crossing_can_be_resumed(puzzle: Puzzle, left: Crossing) {
  require left.ground == puzzle.ground and left.par == turns_in(puzzle.solution)

  claim if Crossing.resumed(puzzle, left.pose, left.turns, left.moves) returns resumed {
    resumed is some(now) and now.moves == left.moves and is_same_try(now, left)
  }
}

pub fn Crossing.underfoot(self) -> Grain? { @ground.grain_at(@pose.spot) }

pub fn Crossing.is_across(self) -> Bool {
  claim result == slice.is_at_far_edge(@pose)
  claim if result { @turns >= @par }

  @pose.spot.is_across()
}

// Returns false if the move is refused.
pub fn Crossing.attempt(edit self, move: Move) -> Bool {
  claim @ground == old @ground
  claim if not result { @pose == old @pose and @turns == old @turns }
  claim @moves == if result { old @moves + [move] } else { old @moves }

  // A turn is refused just when it would make the grain underfoot bright.
  claim if move is :turn(spin) {
    angle = (old @pose.angle + spin.notches + 72) % 72
    would_shine = @ground.grain_at(old @pose.spot) is some(grain) and grain.light(angle) == :bright
    result != would_shine
      and (would_shine
        or @pose == Pose { spot: old @pose.spot, angle } and @turns == old @turns + 1)
  }

  // A step is refused just when it leads off the slide or onto a bright grain.
  claim if move is :step(direction) {
    x = old @pose.spot.x + direction.dx
    y = old @pose.spot.y + direction.dy
    is_open = 0 <= x < slice.width
      and 0 <= y < slice.height
      and not (@ground.grain_at(slice.Spot { x, y }) is some(grain)
        and grain.light(old @pose.angle) == :bright)
    result == is_open
      and @pose.angle == old @pose.angle
      and @turns == old @turns
      and (not is_open or @pose.spot.x == x and @pose.spot.y == y)
  }

  next = @ground.after(@pose, move) else return false

  // The way on now begins with the opposite move.
  proof slice.the_opposite_move_leads_back(@ground, @pose, move)
  @way_on = proof_only([slice.opposite(move)] + @way_on)
  proof slice.a_move_saves_only_its_own_turn(@ground, @pose, move, @par - @turns)
  proof slice.moves_join(@ground, @first_pose, @moves, [move])
  @pose = next
  @moves.push(move)
  if move is :turn(_) { @turns += 1 }
  true
}

// Takes back the last turn, and any steps since. Returns false if there's no turn to take back.
pub fn Crossing.take_back(edit self) -> Bool {
  claim never panics
  claim result == (turns_in(old @moves) > 0)
  claim if result { has_taken_back(old self, self) } else { identical(self, old self) }

  // The mote, the stage and the count are just as they were when only these moves had been made.
  claim every earlier: Crossing {
    if is_same_try(earlier, old self) and earlier.moves == @moves {
      @pose == earlier.pose and @turns == earlier.turns
    }
  }

  last_turn = @moves.find_last_where(move => move is :turn(_)) else return false
  spec par_at_first = @par - (@turns - turns_in(@moves))
  undone = @moves.split_off(last_turn)
  prove old @moves == @moves + undone
  proof slice.moves_join(@ground, @first_pose, @moves, undone)
  proof slice.moves_save_only_their_own_turns(@ground, @first_pose, @moves, par_at_first)
  @pose = @ground.pose_before(@pose, undone) else panic("opposite moves lead back")

  // The way on now begins by making these moves again.
  proof slice.a_way_can_be_longer(@ground, @pose, undone, @way_on)
  @way_on = proof_only(undone + @way_on)
  @turns -= 1
  true
}
