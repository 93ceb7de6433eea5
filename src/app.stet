// The state of a game, and what the player can do to it. This knows nothing about the screen.
part app_rules

import random
import ./bests { Bests, Score, are_no_worse, is_as_good }
import ./crossing { Crossing, can_go_back, has_taken_back, is_same_try }
import ./hint { Hint }
import ./notebook { Notebook, Specimen }
import ./optics { Mineral }
import ./puzzle { Puzzle }
import ./save { Place, Save }
import ./slice { Direction, Move, Spin, is_at_far_edge }
import ./slice_id { SliceId }

// What the last key did, if that needs saying.
pub type Notice =
  | welcome
  | welcome_back
  | quiet
  | too_bright
  | edge_of_slide
  | turn_refused
  | taken_back
  | nothing_to_take_back
  | sketched
  | sketched_earlier
  | already_sketched
  | recognized(Mineral)

pub type Page = notebook | bests | help

pub type App {
  pub readonly slice_id: SliceId,
  pub readonly crossing: Crossing,
  pub readonly notice: Notice = :welcome,
  pub readonly notebook: Notebook = Notebook.new(),
  pub readonly bests: Bests = Bests.new(),

  // Once the mote is across, the best that it had to beat, if there was one.
  pub readonly earlier_best: Score? = none,
  pub readonly facing: Direction = :right,
  pub readonly hint: Hint? = none,
  pub readonly hints_taken: Size = 0,

  // How many times the player has played in this sitting: by a step or a turn that wasn't refused,
  // a turn taken back, a hint, a restart or the next slice.
  pub readonly plays: Size = 0,
  pub readonly open_page: Page? = none,
  puzzle: Puzzle,
}
  // A trail is drawn over the picture, so it must never lie on a bright grain.
  claim if @hint is some(leg) { hint.is_walkable(leg, @crossing) }

  // The game says that a crystal is already sketched only while the mote stands on one that is.
  claim if @notice == :already_sketched { is_on_unnamed_sketch(@slice_id, @crossing, @notebook) }

  claim every method { loses_no_crystal(old self, self) }
  claim every method { gains_only_studied_crystals(old self, self) }
  claim every method { are_no_worse(@bests, old @bests) }
  claim every method { gains_only_earned_bests(old self, self) }
  claim every method { reports_only_new_sketches(old self, self) }
  claim every method { counts_changes_as_play(old self, self) }
  claim every method { stays_on_target(old self, self) }

fn puzzle_of(slice_id: SliceId) -> Puzzle {
  var rng = random.stream(slice_id.seed, slice_id.number)
  puzzle.generate(slice_id.rock(), edit rng)
}

pub fn App.new(
  slice_id: SliceId,
  take notebook: Notebook = Notebook.new(),
  take bests: Bests = Bests.new(),
) -> App {
  claim result.slice_id == slice_id
    and identical((result.notebook, result.bests), (notebook, bests))
  claim is_on_target(slice_id, result.crossing, result.puzzle)
  claim result.crossing.moves.is_empty() and result.plays == 0

  App { ..App.with_puzzle(slice_id, puzzle_of(slice_id)), notebook, bests }
}

pub fn App.with_puzzle(slice_id: SliceId, take first: Puzzle) -> App {
  claim result.notebook.specimens.is_empty()

  App { slice_id, crossing: Crossing.new(first), puzzle: first }
}

// Opens the saved place, or the next slice if the mote was across.
pub fn App.resumed(take saved: Save) -> App {
  claim is_on_target(result.slice_id, result.crossing, result.puzzle)
  claim identical((result.notebook, result.bests), (saved.notebook, saved.bests))
  claim result.hint is none and result.plays == 0

  // It's just where the player left off, unless no player could have been there.
  claim if not is_at_far_edge(saved.place.pose) {
    (place, now) = (saved.place, result.crossing)
    if now.ground.can_stand(place.pose)
        and not slice.is_cut_off(now.ground, place.pose)
        and slice.needs_turns(now.ground, place.pose, now.par - place.turns) {
      are_moves_fair = any first: slice.Pose {
        can_go_back(now.ground, now.par, first, place.moves, place.pose, place.turns)
      }

      result.to_save().place == if are_moves_fair { place } else { Place { ..place, moves: [] } }
    } else {
      result.to_save().place == Place { ..place, pose: slice.start, turns: 0, hints: 0, moves: [] }
    }
  }

  Save { place, notebook, bests } = take saved
  if place.pose.spot.is_across() {
    return App { ..App.new(place.slice_id.next(), notebook, bests), notice: :welcome_back }
  }

  afresh = App { ..App.new(place.slice_id, notebook, bests), notice: :welcome_back }
  crossing =
    Crossing.resumed(afresh.puzzle, place.pose, place.turns, place.moves) else return afresh
  App { ..afresh, crossing, hints_taken: place.hints }
}

pub fn App.to_save(self) -> Save {
  claim identical((result.notebook, result.bests), (@notebook, @bests))
  claim result.place.slice_id == @slice_id and result.place.pose == @crossing.pose
  claim result.place.turns == @crossing.turns and result.place.hints == @hints_taken
  claim result.place.moves == @crossing.moves

  place = Place {
    slice_id: @slice_id,
    pose: @crossing.pose,
    turns: @crossing.turns,
    hints: @hints_taken,
    moves: @crossing.moves,
  }

  Save { place, notebook: @notebook, bests: @bests }
}

pub fn App.score(self) -> Score {
  Score { par: @crossing.par, turns: @crossing.turns, hints: @hints_taken }
}

pub fn App.step(edit self, direction: Direction) {
  claim obeys_move_rules(old self, self, :step(direction))
  claim has_scored(old self, self)
  claim has_reminded(old self, self)

  if @crossing.is_across() { return }
  @facing = direction
  crystal_before = @crossing.underfoot()?.id
  if not @crossing.attempt(:step(direction)) {
    @notice = if @crossing.pose.spot.neighbor(direction) is none {
      :edge_of_slide
    } else {
      :too_bright
    }

    return
  }

  @plays += 1
  @notice = study(edit @notebook, @slice_id, @crossing, crystal_before, @notice)
  if @crossing.is_across() {
    @earlier_best = @bests.scores.get(@slice_id)
    @bests.record(@slice_id, @score())
  }
}

// Walks until the mote is on another grain, or is stopped.
pub fn App.dash(edit self, direction: Direction) {
  first = @crossing.underfoot()
  loop {
    invariant @crossing.underfoot() == first and @crossing.pose.angle == old @crossing.pose.angle

    before = @crossing.pose
    @step(direction)
    if @crossing.pose == before or @crossing.underfoot() != first { return }
  }
}

pub fn App.turn(edit self, spin: Spin) {
  claim obeys_move_rules(old self, self, :turn(spin))
  claim has_reminded(old self, self)

  if @crossing.is_across() { return }
  if not @crossing.attempt(:turn(spin)) {
    @notice = :turn_refused
    return
  }

  @plays += 1

  // The trail may not be dark at the new angle.
  @hint = none
  @notice = study(edit @notebook, @slice_id, @crossing, @crossing.underfoot()?.id, @notice)
}

// Call this after each move that's made. It enters the grain underfoot in the notebook, and returns
// the notice that follows `last`. `crystal_before` is the id of the one that the mote was on.
fn study(
  edit book: Notebook,
  slice_id: SliceId,
  crossing: Crossing,
  crystal_before: Size?,
  last: Notice,
) -> Notice {
  grain = crossing.underfoot() else return without_news(last)

  // The pieces of a crystal look like separate grains, so say why this one will teach nothing.
  may_remind = crystal_before != grain.id or last == :already_sketched
  if may_remind and book.has_unnamed_sketch(slice_id, grain) { return :already_sketched }

  was_known = book.recognizes(grain.mineral)
  is_new = book.observe(slice_id, grain, crossing.pose.angle)
  if was_known or not is_new { return without_news(last) }
  if book.recognizes(grain.mineral) { :recognized(grain.mineral) } else { :sketched }
}

// A discovery stays on the screen while the mote moves on, or a held key would hide it at once.
fn without_news(last: Notice) -> Notice {
  match last {
    :sketched | :sketched_earlier => :sketched_earlier
    :recognized(_) => last
    else => :quiet
  }
}

pub fn App.take_back(edit self) {
  // It never changes the notebook, the bests or the count of hints.
  claim if is_at_far_edge(old @crossing.pose) {
    identical(self, old self)
  } else if slice.turns_in(old @crossing.moves) == 0 {
    identical(self, App { ..old self, notice: :nothing_to_take_back })
  } else {
    has_taken_back(old @crossing, @crossing) and identical(self, App {
      ..old self,
      crossing: @crossing,
      hint: none,
      notice: :taken_back,
      plays: old @plays + 1,
    })
  }

  if @crossing.is_across() { return }
  if not @crossing.take_back() {
    @notice = :nothing_to_take_back
    return
  }

  @plays += 1
  @hint = none
  @notice = :taken_back
}

pub fn App.take_hint(edit self) {
  if @crossing.is_across() { return }
  @plays += 1
  @hint = hint.next_leg(@crossing)
  @hints_taken += 1
}

pub fn App.restart(edit self) {
  claim @crossing.moves.is_empty()

  @plays += 1
  @crossing = Crossing.new(@puzzle)
  @facing = :right
  @earlier_best = none
  (@hint, @hints_taken) = (none, 0)
  @notice = :welcome
}

// Does nothing until this slice has been crossed.
pub fn App.next_slice(edit self) {
  if not @crossing.is_across() { return }
  self = App { ..App.new(@slice_id.next(), @notebook, @bests), plays: @plays + 1 }
}

pub fn App.open(edit self, page: Page) { @open_page = page }

pub fn App.close_page(edit self) { @open_page = none }
