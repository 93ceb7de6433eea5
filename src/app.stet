// The state of a game, and what the player can do to it. This knows nothing about the screen.
import random
import ./crossing { Crossing }
import ./hint { Hint }
import ./notebook { Notebook }
import ./optics { Mineral }
import ./puzzle { Puzzle }
import ./rock { Rock }
import ./slice { Direction, Spin }

// What the last key did, if that needs saying.
pub type Notice =
  | welcome
  | quiet
  | too_bright
  | edge_of_slide
  | turn_refused
  | sketched
  | recognized(Mineral)

pub type Page = notebook | help

pub type App {
  pub readonly seed: Int,
  pub readonly slice_number: Int,
  pub readonly crossing: Crossing,
  pub readonly notice: Notice = :welcome,
  pub readonly notebook: Notebook = Notebook.new(),
  pub readonly facing: Direction = :right,
  pub readonly hint: Hint? = none,
  pub readonly hints_taken: Int = 0,
  pub open_page: Page? = none,
  puzzle: Puzzle,
}

// After the last kind of rock, they come round again in new slices.
fn rock_of(slice_number: Int) -> Rock { Rock.all[(slice_number - 1).floor_mod(Rock.all.size)] }

fn puzzle_of(seed: Int, slice_number: Int) -> Puzzle {
  var rng = random.stream(seed, slice_number)
  puzzle.generate(rock_of(slice_number), edit rng)
}

pub fn App.new(seed: Int, slice_number: Int) -> App {
  App.with_puzzle(seed, slice_number, puzzle_of(seed, slice_number))
}

pub fn App.with_puzzle(seed: Int, slice_number: Int, take first: Puzzle) -> App {
  App { seed, slice_number, crossing: Crossing.new(first), puzzle: first }
}

pub fn App.rock(self) -> Rock { rock_of(@slice_number) }

pub fn App.step(edit self, direction: Direction) {
  if @crossing.is_across() { return }
  @facing = direction
  @notice = if @crossing.attempt(:step(direction)) {
    @study()
  } else if @crossing.pose.spot.neighbor(direction) is none {
    :edge_of_slide
  } else {
    :too_bright
  }
}

// Walks until the mote is on another grain, or is stopped.
pub fn App.dash(edit self, direction: Direction) {
  first = @crossing.underfoot()
  loop {
    before = @crossing.pose
    @step(direction)
    if @crossing.pose == before or @crossing.underfoot() != first { return }
  }
}

pub fn App.turn(edit self, spin: Spin) {
  if @crossing.is_across() { return }
  if not @crossing.attempt(:turn(spin)) {
    @notice = :turn_refused
    return
  }

  // The trail may not be dark at the new angle.
  @hint = none
  @notice = @study()
}

pub fn App.take_hint(edit self) {
  if @crossing.is_across() { return }
  @hint = hint.next_leg(@crossing)
  @hints_taken += 1
}

// Enters the grain underfoot in the notebook, and returns what there is to say about that.
fn App.study(edit self) -> Notice {
  // A discovery stays on the screen while the mote moves on, or a held key would hide it at once.
  no_news = if @notice is :sketched | :recognized(_) { @notice } else { :quiet }
  grain = @crossing.underfoot() else return no_news
  was_known = @notebook.recognizes(grain.mineral)
  is_new = @notebook.observe(@slice_number, grain, @crossing.pose.angle)
  if was_known or not is_new { return no_news }
  if @notebook.recognizes(grain.mineral) { :recognized(grain.mineral) } else { :sketched }
}

pub fn App.restart(edit self) {
  @crossing = Crossing.new(@puzzle)
  @facing = :right
  (@hint, @hints_taken) = (none, 0)
  @notice = :welcome
}

// Does nothing until this slice has been crossed.
pub fn App.next_slice(edit self) {
  if not @crossing.is_across() { return }
  @slice_number += 1
  @puzzle = puzzle_of(@seed, @slice_number)
  @restart()
}
