// Lemmas about moves, for the proofs of a crossing and of the search.
part of slice

pub proof fn the_opposite_move_leads_back(slice: Slice, pose: Pose, move: Move) {
  require slice.can_stand(pose)

  claim if slice.after(pose, move) is some(next) { slice.after(next, opposite(move)) == some(pose) }
}

pub proof fn a_move_saves_only_its_own_turn(slice: Slice, pose: Pose, move: Move, turns: Int) {
  require needs_turns(slice, pose, turns)

  claim if slice.after(pose, move) is some(next) {
    needs_turns(slice, next, turns - turns_in([move]))
  }

  next = slice.after(pose, move) else return
  prove every way: Way {
    if leads_across(slice, next, way.moves) { turns_in([move]) + turns_in(way.moves) >= turns }
  } by {
    longer = Way { moves: [move] + way.moves }
    prove leads_across(slice, pose, longer.moves)
    prove turns_in(longer.moves) >= turns
  }
}

pub proof fn moves_join(slice: Slice, pose: Pose, first: [Move], second: [Move]) {
  require slice.can_stand(pose)

  claim if pose_after(slice, pose, first) is some(middle) {
    slice.can_stand(middle)
      and pose_after(slice, pose, first + second) == pose_after(slice, middle, second)
  } else {
    pose_after(slice, pose, first + second) is none
  }

  if first.size > 0 and slice.after(pose, first[0]) is some(next) {
    moves_join(slice, next, first[1..], second)
  }
}

pub proof fn moves_save_only_their_own_turns(slice: Slice, pose: Pose, moves: [Move], turns: Int) {
  require needs_turns(slice, pose, turns)

  claim if pose_after(slice, pose, moves) is some(end) {
    needs_turns(slice, end, turns - turns_in(moves))
  }

  if moves.size > 0 and slice.after(pose, moves[0]) is some(next) {
    a_move_saves_only_its_own_turn(slice, pose, moves[0], turns)
    moves_save_only_their_own_turns(slice, next, moves[1..], turns - turns_in([moves[0]]))
  }
}

pub proof fn a_way_can_be_longer(slice: Slice, pose: Pose, moves: [Move], way: [Move]) {
  claim if pose_after(slice, pose, moves) is some(end) and leads_across(slice, end, way) {
    leads_across(slice, pose, moves + way)
  }

  if moves.size > 0 and slice.after(pose, moves[0]) is some(next) {
    a_way_can_be_longer(slice, next, moves[1..], way)
  }
}
