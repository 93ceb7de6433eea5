// The player's best crossing of each slice.
import bytes { Bytes }
import ./slice_id { SliceId }

// Par is kept too, since the slice would have to be made again to find it.
pub data Score { par: Size, turns: Size, hints: Size }

pub fn Score.beats(self, other: Score) -> Bool { (@turns, @hints) < (other.turns, other.hints) }

pub fn Score.text(self) -> Text {
  "{@turns.with_noun("turn", "turns")}, {@hints.with_noun("hint", "hints")}"
}

// The fewest turns are best, and a tie goes to fewer hints.
pub spec fn is_as_good(score: Score, other: Score) -> Bool {
  score.turns < other.turns or score.turns == other.turns and score.hints <= other.hints
}

pub type Bests { pub readonly scores: Map<SliceId, Score> = Map() }

pub Bests is Bytes

// Whether every slice that had a best still has one, which is at least as good.
pub spec fn are_no_worse(now: Bests, before: Bests) -> Bool {
  every slice_id, earlier in before.scores {
    now.scores.get(slice_id) is some(best) and is_as_good(best, earlier)
  }
}

pub fn Bests.new() -> Bests { Bests {} }

// The present seed comes first, then the others in rising order, each by rising slice.
pub fn Bests.listed(self, present_seed: Int) -> List<MapEntry<SliceId, Score>> {
  @scores.entry_list()
    .sorted_by(best => (best.key.seed != present_seed, best.key.seed, best.key.number))
}

pub fn Bests.record(edit self, slice_id: SliceId, score: Score) {
  claim @scores.get(slice_id) == match (old @scores).get(slice_id) {
    some(best) if is_as_good(best, score) => best
    else => score
  }

  claim every other: SliceId {
    other == slice_id or @scores.get(other) == (old @scores).get(other)
  }

  if @scores.get(slice_id) is some(best) and not score.beats(best) { return }
  @scores[slice_id] = score
}

pub fn Bests.merge(edit self, other: Bests) {
  claim are_no_worse(self, old self) and are_no_worse(self, other)
  claim every slice_id, best in @scores {
    (old @scores).get(slice_id) == best or other.scores.get(slice_id) == best
  }

  for slice_id, score in other.scores { @record(slice_id, score) }
}
