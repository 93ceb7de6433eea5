// The rules that app.stet claims to keep. They're only for proofs, and are worded apart from the
// code that they check, so that one slip can't change both.
part of app

// The notebook never loses an entry, even to a restart or to the next slice.
spec fn loses_no_crystal(before: App, after: App) -> Bool {
  after.notebook.specimens.has_all(before.notebook.specimens)
}

// It gains only a grain that's underfoot and fully dark. A dash stands on two grains.
spec fn gains_only_studied_crystals(before: App, after: App) -> Bool {
  every specimen in after.notebook.specimens {
    before.notebook.specimens.has(specimen)
      or is_studying(after.slice_id, after.crossing, specimen)
      or is_studying(before.slice_id, before.crossing, specimen)
  }
}

// A new best is the crossing that has just been made, on this seed and slice.
spec fn gains_only_earned_bests(before: App, after: App) -> Bool {
  now = after.crossing
  every slice_id, best in after.bests.scores {
    before.bests.scores.get(slice_id) == best
      or slice_id == after.slice_id
        and is_at_far_edge(now.pose)
        and best == Score { par: now.par, turns: now.turns, hints: after.hints_taken }
  }
}

// The game says that it sketches the grain underfoot only where the notebook gained an entry.
spec fn reports_only_new_sketches(before: App, after: App) -> Bool {
  after.notice != :sketched
    or after.notebook.specimens.size > before.notebook.specimens.size
    or before.notice == :sketched and after.crossing.pose == before.crossing.pose
}

// The place never changes without that counting as play.
spec fn counts_changes_as_play(before: App, after: App) -> Bool {
  (was, now) = (before.crossing, after.crossing)
  after.plays > before.plays
    or after.plays == before.plays
      and (after.slice_id, after.hints_taken) == (before.slice_id, before.hints_taken)
      and (now.pose, now.turns) == (was.pose, was.turns)
      and now.moves == was.moves
}

// Every slice is as hard as it should be. `App.new` claims that of the first.
spec fn stays_on_target(before: App, after: App) -> Bool {
  not is_on_target(before.slice_id, before.crossing, before.puzzle)
    or is_on_target(after.slice_id, after.crossing, after.puzzle)
}

// Par is within 2 of the target, both now and after a restart. The targets are spelled out, so that
// this also checks the table of rocks, and their order in later rounds.
spec fn is_on_target(slice_id: SliceId, crossing: Crossing, puzzle: Puzzle) -> Bool {
  target = [8, 14, 20, 26, 34, 42][(slice_id.number - 1) % 6]
  (crossing.par - target).abs() <= 2 and (slice.turns_in(puzzle.solution) - target).abs() <= 2
}

spec fn is_studying(slice_id: SliceId, crossing: Crossing, specimen: Specimen) -> Bool {
  crossing.ground.grain_at(crossing.pose.spot) is some(grain)
    and grain.light(crossing.pose.angle) == :dark
    and specimen == Specimen { slice_id, id: grain.id, mineral: grain.mineral }
}

// Whether the crystal underfoot is in the notebook, as the only one of its mineral.
spec fn is_on_unnamed_sketch(slice_id: SliceId, crossing: Crossing, book: Notebook) -> Bool {
  crossing.ground.grain_at(crossing.pose.spot) is some(grain)
    and book.specimens.has(Specimen { slice_id, id: grain.id, mineral: grain.mineral })
    and book.specimens.count(specimen => specimen.mineral == grain.mineral) < 2
}

// Whether the game says that a crystal is already sketched just when it should after a move: from
// the step onto it until the mote leaves it, or a move is refused.
spec fn has_reminded(before: App, after: App) -> Bool {
  (was, now) = (before.crossing, after.crossing)
  is_on_another = now.ground.grain_at(now.pose.spot)?.id != was.ground.grain_at(was.pose.spot)?.id
  is_at_far_edge(was.pose)
    or (after.notice == :already_sketched)
      == (now.pose != was.pose
        and is_on_unnamed_sketch(before.slice_id, now, before.notebook)
        and (is_on_another or before.notice == :already_sketched))
}

// Whether the game has done just what the rules say of this move. A move that's made puts a dark
// grain underfoot in the notebook. One that's refused, or comes after the crossing, does nothing.
spec fn obeys_move_rules(before: App, after: App, move: Move) -> Bool {
  (was, now) = (before.crossing, after.crossing)
  if not is_same_try(now, was) { return false }
  if not is_at_far_edge(was.pose) and was.ground.after(was.pose, move) is some(next) {
    now.pose == next
      and now.moves == was.moves + [move]
      and now.turns == was.turns + slice.turns_in([move])
      and every specimen: Specimen {
        if is_studying(after.slice_id, now, specimen) { after.notebook.specimens.has(specimen) }
      }
  } else {
    now.pose == was.pose
      and now.turns == was.turns
      and now.moves == was.moves
      and after.notebook == before.notebook
      and after.plays == before.plays
  }
}

// Whether a move that got the mote across has been counted, and compared with the best before it.
spec fn has_scored(before: App, after: App) -> Bool {
  is_at_far_edge(before.crossing.pose)
    or not is_at_far_edge(after.crossing.pose)
    or after.earlier_best == before.bests.scores.get(before.slice_id)
      and after.bests.scores.get(before.slice_id) is some(best)
      and is_as_good(best, Score { ..best, turns: after.crossing.turns, hints: before.hints_taken })
}
