// The words around the picture. A gauge's and a page's are with the code that draws them.
import ./app { App, Notice }
import ./eyepiece { Look }
import ./hint { Hint }
import ./optics { Angle }
import ./slice { Direction, Spot }

pub const unsaved_text = " not saved "

pub fn title_text(game: App) -> Text {
  " Slice {game.slice_id.number}: {game.slice_id.rock().title} "
}

pub fn score_text(game: App, angle: Angle) -> Text {
  degrees = angle * optics.notch_degrees
  " stage {degrees}° · turns {game.crossing.turns} · par {game.crossing.par} "
}

// These are split by hand, since wrapping could part a key from its meaning.
pub const keys_in_play: [Str; 2] = [
  "arrows go · z x turn · u undo · t hint",
  "n notes · r restart · ? help · q quit",
]

pub const keys_once_across: [Str; 2] = [
  "Enter for the next slice · n notebook",
  "b bests · r restart · ? help · q quit",
]

pub fn notice_text(notice: Notice, look: Look) -> Text {
  match notice {
    // On a light background, what's filled in may look dark.
    :welcome if look == :stencil =>
      "Head right, blinking mote. Filled-in grains are bright: stand only on the rest."
    :welcome => "You're the blinking mote. Reach the right edge, on dark and dim grains only."
    :welcome_back if look == :stencil =>
      "Welcome back. Filled-in grains are bright: stand only on the rest."
    :welcome_back => "Welcome back. Reach the right edge, on dark and dim grains only."
    :quiet => ""
    :too_bright => "Too bright to stand on. Turn the stage, or find another way."
    :edge_of_slide => "That's the edge of the slide."
    :turn_refused => "The stage won't turn further: your own grain would be too bright."
    :taken_back => "You take back a turn."
    :nothing_to_take_back => "There's no turn to take back."
    :sketched => "You sketch this dark grain in your notebook. One more like it will name it."
    :sketched_earlier => "You've sketched a mineral. A second dark grain of it will name it."
    :already_sketched => "You've already sketched this crystal. Find another like it."
    :recognized(mineral) => "You recognize {mineral}! Press n to read your notes."
  }
}

pub fn hint_text(leg: Hint, mote: Spot) -> Text {
  turns = leg.turns else return "Follow the trail all the way across."
  key = if turns.spin == :clockwise { "x" } else { "z" }
  presses = "press {key} {turns.count.with_noun("time", "times")}"
  if mote == leg.end() { return "From here, {presses}." }

  // In a stencil, the mote's character may hide the last spot of the trail.
  if Direction.all.first_where(way => mote.neighbor(way) == leg.end()) is some(last_step) {
    return "Step {last_step}, and then {presses}."
  }

  "Follow the trail, and at its end {presses}."
}

// Returns the result and how it compares with the best, or no lines until the mote is across.
pub fn result_lines(game: App) -> List<Text> {
  if not game.crossing.is_across() { return [] }
  best = game.earlier_best else return [result_text(game)]
  comparison = if game.score().beats(best) { "A new best!" } else { "Best: {best.text()}." }
  [result_text(game), comparison]
}

fn result_text(game: App) -> Text {
  turns = game.crossing.turns.with_noun("turn", "turns")
  extra = game.crossing.turns - game.crossing.par
  verdict = if extra == 0 { "the fewest possible" } else { "{extra.with_commas()} over par" }
  help = if game.hints_taken == 0 {
    ""
  } else {
    ", with {game.hints_taken.with_noun("hint", "hints")}"
  }

  "Across in {turns}, {verdict}{help}!"
}
