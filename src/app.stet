// The state of a game, and what the player can do to it. This knows nothing about the screen.
import random
import ./bests { Bests, Score, are_no_worse, is_as_good }
import ./crossing { Crossing, can_go_back, has_taken_back, is_same_try }
import ./hint { Hint }
import ./notebook { Notebook, Specimen }
import ./optics { Mineral }
import ./puzzle { Puzzle }
import ./save { Place, Save }
import ./slice { Direction, Move, Spin }
import ./slice_id { SliceId }

// What the last key did, if that needs saying.
pub type Notice =
  | welcome
  | welcome_back
  | quiet
  | too_bright
  | edge_of_slide
  | turn_refused
  | taken_back
  | nothing_to_take_back
  | sketched
  | sketched_earlier
  | already_sketched
  | recognized(Mineral)

pub type Page = notebook | bests | help

pub type App {
  pub readonly slice_id: SliceId,
  pub readonly crossing: Crossing,
  pub readonly notice: Notice = :welcome,
  pub readonly notebook: Notebook = Notebook.new(),
  pub readonly bests: Bests = Bests.new(),

  // Once the mote is across, the best that it had to beat, if there was one.
  pub readonly earlier_best: Score? = none,
  pub readonly facing: Direction = :right,
  pub readonly hint: Hint? = none,
  pub readonly hints_taken: Size = 0,

  // How many times the player has played in this sitting: by a step or a turn that wasn't refused,
  // a turn taken back, a hint, a restart or the next slice.
  pub readonly plays: Size = 0,
  pub open_page: Page? = none,
  puzzle: Puzzle,
}
  // A trail is drawn over the picture, so it must never lie on a bright grain.
  claim if @hint is some(leg) { hint.is_walkable(leg, @crossing) }

  // The notebook never loses an entry, even to a restart or to the next slice.
  claim every method { @notebook.specimens.has_all(old @notebook.specimens) }

  // It gains only a grain that's underfoot and fully dark. A dash stands on two grains.
  claim every method {
    every specimen in @notebook.specimens {
      (old @notebook.specimens).has(specimen)
        or is_studying(@slice_id, @crossing, specimen)
        or is_studying(old @slice_id, old @crossing, specimen)
    }
  }

  // No best is lost or gets worse.
  claim every method { are_no_worse(@bests, old @bests) }

  // A new best is the crossing that has just been made, on this seed and slice.
  claim every method {
    every slice_id, best in @bests.scores {
      (old @bests.scores).get(slice_id) == best
        or slice_id == @slice_id
          and @crossing.pose.spot.x == slice.width - 1
          and best
            == Score { par: @crossing.fewest_turns, turns: @crossing.turns, hints: @hints_taken }
    }
  }

  // The game says that it sketches the grain underfoot only where the notebook gained an entry.
  claim every method {
    if @notice == :sketched {
      @notebook.specimens.size > old @notebook.specimens.size
        or old @notice == :sketched and @crossing.pose == old @crossing.pose
    }
  }

  // It says that a crystal is already sketched only while the mote stands on one that is.
  claim if @notice == :already_sketched { is_on_unnamed_sketch(@slice_id, @crossing, @notebook) }

  // The place never changes without that counting as play.
  claim every method {
    @plays > old @plays
      or @plays == old @plays
        and (@slice_id, @hints_taken) == (old @slice_id, old @hints_taken)
        and (@crossing.pose, @crossing.turns) == (old @crossing.pose, old @crossing.turns)
        and @crossing.moves == old @crossing.moves
  }

  // Every slice is as hard as it should be. `App.new` claims that of the first.
  claim every method {
    if is_on_target(old @slice_id, old @crossing, old @puzzle) {
      is_on_target(@slice_id, @crossing, @puzzle)
    }
  }

// Par is within 2 of the target, both now and after a restart. The targets are spelled out, so that
// this also checks the table of rocks, and their order in later rounds.
spec fn is_on_target(slice_id: SliceId, crossing: Crossing, puzzle: Puzzle) -> Bool {
  target = [8, 14, 20, 26, 34, 42][(slice_id.number - 1) % 6]
  (crossing.fewest_turns - target).abs() <= 2
    and (slice.turns_in(puzzle.solution) - target).abs() <= 2
}

spec fn is_studying(slice_id: SliceId, crossing: Crossing, specimen: Specimen) -> Bool {
  crossing.ground.grain_at(crossing.pose.spot) is some(grain)
    and grain.light(crossing.pose.angle) == :dark
    and specimen == Specimen { slice_id, id: grain.id, mineral: grain.mineral }
}

// Whether the crystal underfoot is in the notebook, as the only one of its mineral.
spec fn is_on_unnamed_sketch(slice_id: SliceId, crossing: Crossing, book: Notebook) -> Bool {
  crossing.ground.grain_at(crossing.pose.spot) is some(grain)
    and book.specimens.has(Specimen { slice_id, id: grain.id, mineral: grain.mineral })
    and book.specimens.count(specimen => specimen.mineral == grain.mineral) < 2
}

// Whether the game says that a crystal is already sketched just when it should after a move: from
// the step onto it until the mote leaves it, or a move is refused.
spec fn has_reminded(before: App, after: App) -> Bool {
  (was, now) = (before.crossing, after.crossing)
  is_on_another = now.ground.grain_at(now.pose.spot)?.id != was.ground.grain_at(was.pose.spot)?.id
  was.pose.spot.x == slice.width - 1
    or (after.notice == :already_sketched)
      == (now.pose != was.pose
        and is_on_unnamed_sketch(before.slice_id, now, before.notebook)
        and (is_on_another or before.notice == :already_sketched))
}

// Whether the game has done just what the rules say of this move. A move that's made puts a dark
// grain underfoot in the notebook. One that's refused, or comes after the crossing, does nothing.
spec fn has_played(before: App, after: App, move: Move) -> Bool {
  (was, now) = (before.crossing, after.crossing)
  if not is_same_try(now, was) { return false }
  if was.pose.spot.x < slice.width - 1 and was.ground.after(was.pose, move) is some(next) {
    now.pose == next
      and now.moves == was.moves + [move]
      and now.turns == was.turns + slice.turns_in([move])
      and every specimen: Specimen {
        if is_studying(after.slice_id, now, specimen) { after.notebook.specimens.has(specimen) }
      }
  } else {
    now.pose == was.pose
      and now.turns == was.turns
      and now.moves == was.moves
      and after.notebook == before.notebook
      and after.plays == before.plays
  }
}

// Whether a move that got the mote across has been counted, and compared with the best before it.
spec fn has_scored(before: App, after: App) -> Bool {
  before.crossing.pose.spot.x == slice.width - 1
    or after.crossing.pose.spot.x < slice.width - 1
    or after.earlier_best == before.bests.scores.get(before.slice_id)
      and after.bests.scores.get(before.slice_id) is some(best)
      and is_as_good(best, Score { ..best, turns: after.crossing.turns, hints: before.hints_taken })
}

fn puzzle_of(slice_id: SliceId) -> Puzzle {
  var rng = random.stream(slice_id.seed, slice_id.number)
  puzzle.generate(slice_id.rock(), edit rng)
}

pub fn App.new(
  slice_id: SliceId,
  take notebook: Notebook = Notebook.new(),
  take bests: Bests = Bests.new(),
) -> App {
  claim result.slice_id == slice_id
    and identical((result.notebook, result.bests), (notebook, bests))
  claim is_on_target(slice_id, result.crossing, result.puzzle)
  claim result.crossing.moves.is_empty() and result.plays == 0

  App { ..App.with_puzzle(slice_id, puzzle_of(slice_id)), notebook, bests }
}

pub fn App.with_puzzle(slice_id: SliceId, take first: Puzzle) -> App {
  claim result.notebook.specimens.is_empty()

  App { slice_id, crossing: Crossing.new(first), puzzle: first }
}

// Opens the saved place, or the next slice if the mote was across.
pub fn App.resumed(take saved: Save) -> App {
  claim is_on_target(result.slice_id, result.crossing, result.puzzle)
  claim identical((result.notebook, result.bests), (saved.notebook, saved.bests))
  claim result.hint is none and result.plays == 0

  // It's just where the player left off, unless no player could have been there.
  claim if saved.place.pose.spot.x < slice.width - 1 {
    (place, now) = (saved.place, result.crossing)
    if now.ground.can_stand(place.pose)
        and not slice.is_cut_off(now.ground, place.pose)
        and slice.needs_turns(now.ground, place.pose, now.fewest_turns - place.turns) {
      are_moves_fair = any first: slice.Pose {
        can_go_back(now.ground, now.fewest_turns, first, place.moves, place.pose, place.turns)
      }

      result.to_save().place == if are_moves_fair { place } else { Place { ..place, moves: [] } }
    } else {
      result.to_save().place == Place { ..place, pose: slice.start, turns: 0, hints: 0, moves: [] }
    }
  }

  Save { place, notebook, bests } = take saved
  if place.pose.spot.is_across() {
    return App { ..App.new(place.slice_id.next(), notebook, bests), notice: :welcome_back }
  }

  afresh = App { ..App.new(place.slice_id, notebook, bests), notice: :welcome_back }
  crossing =
    Crossing.resumed(afresh.puzzle, place.pose, place.turns, place.moves) else return afresh
  App { ..afresh, crossing, hints_taken: place.hints }
}

pub fn App.to_save(self) -> Save {
  claim identical((result.notebook, result.bests), (@notebook, @bests))
  claim result.place.slice_id == @slice_id and result.place.pose == @crossing.pose
  claim result.place.turns == @crossing.turns and result.place.hints == @hints_taken
  claim result.place.moves == @crossing.moves

  place = Place {
    slice_id: @slice_id,
    pose: @crossing.pose,
    turns: @crossing.turns,
    hints: @hints_taken,
    moves: @crossing.moves,
  }

  Save { place, notebook: @notebook, bests: @bests }
}

pub fn App.score(self) -> Score {
  Score { par: @crossing.fewest_turns, turns: @crossing.turns, hints: @hints_taken }
}

pub fn App.step(edit self, direction: Direction) {
  claim has_played(old self, self, :step(direction))
  claim has_scored(old self, self)
  claim has_reminded(old self, self)

  if @crossing.is_across() { return }
  @facing = direction
  crystal_before = @crossing.underfoot()?.id
  if not @crossing.attempt(:step(direction)) {
    @notice = if @crossing.pose.spot.neighbor(direction) is none {
      :edge_of_slide
    } else {
      :too_bright
    }

    return
  }

  @plays += 1

  // The pieces of a crystal look like separate grains, so say why this one will teach nothing.
  if @crossing.underfoot() is some(grain) and @notebook.has_unnamed_sketch(@slice_id, grain) {
    if crystal_before != grain.id { @notice = :already_sketched }
  } else if @notice == :already_sketched {
    @notice = :quiet
  }

  @notice = @study()
  if @crossing.is_across() {
    @earlier_best = @bests.scores.get(@slice_id)
    @bests.record(@slice_id, @score())
  }
}

// Walks until the mote is on another grain, or is stopped.
pub fn App.dash(edit self, direction: Direction) {
  first = @crossing.underfoot()
  loop {
    invariant @crossing.underfoot() == first and @crossing.pose.angle == old @crossing.pose.angle

    before = @crossing.pose
    @step(direction)
    if @crossing.pose == before or @crossing.underfoot() != first { return }
  }
}

pub fn App.turn(edit self, spin: Spin) {
  claim has_played(old self, self, :turn(spin))
  claim has_reminded(old self, self)

  if @crossing.is_across() { return }
  if not @crossing.attempt(:turn(spin)) {
    @notice = :turn_refused
    return
  }

  @plays += 1

  // The trail may not be dark at the new angle.
  @hint = none
  @notice = @study()
}

pub fn App.take_back(edit self) {
  // It never changes the notebook, the bests or the count of hints.
  claim if old @crossing.pose.spot.x == slice.width - 1 {
    identical(self, old self)
  } else if slice.turns_in(old @crossing.moves) == 0 {
    identical(self, App { ..old self, notice: :nothing_to_take_back })
  } else {
    has_taken_back(old @crossing, @crossing) and identical(self, App {
      ..old self,
      crossing: @crossing,
      hint: none,
      notice: :taken_back,
      plays: old @plays + 1,
    })
  }

  if @crossing.is_across() { return }
  if not @crossing.take_back() {
    @notice = :nothing_to_take_back
    return
  }

  @plays += 1
  @hint = none
  @notice = :taken_back
}

pub fn App.take_hint(edit self) {
  if @crossing.is_across() { return }
  @plays += 1
  @hint = hint.next_leg(@crossing)
  @hints_taken += 1
}

// Enters the grain underfoot in the notebook, and returns what there is to say about that.
fn App.study(edit self) -> Notice {
  // A discovery stays on the screen while the mote moves on, or a held key would hide it at once.
  no_news: Notice = match @notice {
    :sketched | :sketched_earlier => :sketched_earlier
    :recognized(_) | :already_sketched => @notice
    else => :quiet
  }

  grain = @crossing.underfoot() else return no_news
  was_known = @notebook.recognizes(grain.mineral)
  is_new = @notebook.observe(@slice_id, grain, @crossing.pose.angle)
  if was_known or not is_new { return no_news }
  if @notebook.recognizes(grain.mineral) { :recognized(grain.mineral) } else { :sketched }
}

pub fn App.restart(edit self) {
  claim @crossing.moves.is_empty()

  @plays += 1
  @crossing = Crossing.new(@puzzle)
  @facing = :right
  @earlier_best = none
  (@hint, @hints_taken) = (none, 0)
  @notice = :welcome
}

// Does nothing until this slice has been crossed.
pub fn App.next_slice(edit self) {
  if not @crossing.is_across() { return }
  self = App { ..App.new(@slice_id.next(), @notebook, @bests), plays: @plays + 1 }
}
