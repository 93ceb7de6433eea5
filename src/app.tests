import ./samples { bands, jumbled_game }
import ./search
import ./slice { Pose }
import ./whims { Whim, act, best_way, follow_best_way }

test "the next slice comes from the game's own seed, and a restart stays on it" {
  set_time_limit(120s)
  var game = samples.game_on_ground(bands([]), SliceId(11, 6))
  game.dash(:right)
  game.next_slice()
  seventh = App.new(SliceId(11, 7)).crossing
  expect game.slice_id.number == 7 and game.crossing.ground == seventh.ground
  game.restart()
  expect game.crossing.ground == seventh.ground and game.crossing.par == seventh.par
}

test "after the sixth rock, the first comes round again in a new slice" {
  set_time_limit(120s)
  (first, seventh) = (App.new(SliceId(11, 1)), App.new(SliceId(11, 7)))
  expect seventh.slice_id.rock() == first.slice_id.rock()
    and seventh.crossing.ground != first.crossing.ground
}

// A number that changes if any spot does.
fn fingerprint(ground: slice.Slice) -> Int {
  var sum = 0
  for spot in slice.all_spots() {
    words = if ground.grain_at(spot) is some(grain) {
      "{grain.id} {grain.mineral} {grain.extinction} {grain.stripe};"
    } else {
      "glass;"
    }

    for byte in words.bytes { sum = (sum * 257 + byte) % 1_000_000_007 }
  }

  sum
}

// Players pass seeds on. The last two slices are as far from their targets as any may be.
test "seeds give the slices that they always have, spot for spot" {
  set_time_limit(120s)
  (seed, slice_number, par, known) = each(
    (7, 1, 8, 677717467),
    (7, 2, 14, 644445779),
    (7, 3, 20, 253061723),
    (7, 4, 26, 415349898),
    (7, 5, 34, 432466484),
    (7, 6, 42, 785042546),
    (24, 4, 24, 404429510),
    (49, 6, 44, 858617422),
  )
  crossing = App.new(SliceId(seed, slice_number)).crossing
  expect crossing.par == par and fingerprint(crossing.ground) == known
}

// A save with a crystal and a best from another game.
fn saved_at(place: Place) -> Save { Save { ..samples.crossed_save(), place } }

fn start_of(slice_id: SliceId) -> Place {
  Place { slice_id, pose: slice.start, turns: 0, hints: 0 }
}

test "a game that was across carries on at the next slice, and after the highest at the first" {
  set_time_limit(120s)
  (number, next) = each((6, 7), (4_000_000_000, 1))
  pose = Pose { spot: slice.Spot { x: 77, y: 3 }, angle: 9 }
  game = App.resumed(saved_at(Place { slice_id: SliceId(7, number), pose, turns: 50, hints: 2 }))
  expect game.to_save() == saved_at(start_of(SliceId(7, next))) and game.notice == :welcome_back
}

test "a place that's bright, or would beat par, starts its slice afresh and keeps the rest" {
  set_time_limit(120s)
  (x, angle, turns) = each((2, 0, 5), (76, 0, 13))
  pose = Pose { spot: slice.Spot { x, y: 18 }, angle }
  game = App.resumed(saved_at(Place { slice_id: SliceId(6, 2), pose, turns, hints: 2 }))
  expect game.to_save() == saved_at(start_of(SliceId(6, 2))) and game.notice == :welcome_back
}

// Each sitting makes its slice again, which is too slow for generated inputs.
test "leaving and carrying on changes nothing, but for the trail" {
  set_time_limit(120s)
  var whole = App.new(SliceId(7, 1)), rng = random.new(each(1, 2))
  follow_best_way(edit whole)
  whole.restart()
  var parted = copy whole
  for _ in 0..4 {
    parted = App.resumed(parted.to_save())
    expect parted.hint is none
    for _ in 0..8 {
      (direction, spin) = (Direction.all[rng.below(4)], Spin.all[rng.below(2)])
      whims: [Whim; 5] = [:ask, :walk_to_turn, :step(direction), :dash(direction), :turn(spin)]
      whim = whims[rng.below(whims.size)]
      act(edit whole, whim)
      act(edit parted, whim)
      expect parted.to_save() == whole.to_save()
    }
  }

  // Either no turn is taken back, or those of every sitting and then one too many.
  expect whole.crossing.turns > 0
  for _ in 0..each(0, whole.crossing.turns + 1) {
    whole.take_back()
    parted.take_back()
    expect parted.to_save() == whole.to_save() and parted.notice == whole.notice
  }

  follow_best_way(edit whole)
  follow_best_way(edit parted)
  expect parted.to_save() == whole.to_save()
  expect parted.score() == whole.score() and parted.earlier_best == whole.earlier_best
}

test "u goes back to just where each turn was made, and leaves a way that can't beat par" (
  seed: u8,
  whims: [Whim; 24],
) {
  set_time_limit(120s)

  // The model notes the pose and the count of turns before each turn.
  var game = jumbled_game(seed), noted = List<(Pose, Size)>()
  for whim in copy whims[..] + List.filled(whims.size, Whim.take_back) {
    before = (game.crossing.pose, game.crossing.turns)
    was_across = game.crossing.is_across()
    act(edit game, whim)
    if game.crossing.turns > before.1 { noted.push(before) }
    if whim != :take_back { continue }

    expected = if was_across { before } else { noted.pop() else before }
    expect (game.crossing.pose, game.crossing.turns) == expected
    if expected != before {
      expect game.crossing.turns + search.turn_count(best_way(game)) >= game.crossing.par
    }
  }
}
