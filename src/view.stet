// What the screen shows, and what each key does.
import extra/term_ui as ui
import extra/tui { Key, Style }
import ./app { App, Notice }
import ./eyepiece { Look, Scene }
import ./gauge
import ./hint { Hint }
import ./optics
import ./pages
import ./slice { Direction, Pose, Spot }

const blink = 400ms
const spin_time = 200ms  // for each notch
const rows_below_slice = 4

const walking_keys: [(Direction, Key, Char, Char); 4] = [
  (:left, :left, 'h', 'H'),
  (:down, :down, 'j', 'J'),
  (:up, :up, 'k', 'K'),
  (:right, :right, 'l', 'L'),
]

// This runs again after every key or timer, so the state may only change inside a handler.
pub fn show(edit game: App, look: Look) {
  ui.with_size((columns, rows) => {
    (width, height) = eyepiece.full_size(eyepiece.best_zoom(columns, rows - rows_below_slice))
    shown_rows = max(min(height, rows - rows_below_slice), 0)
    margins = (max(columns - width, 0) / 2, max(rows - rows_below_slice - height, 0) / 2)
    ui.column(padding: margins, () => {
      microscope(game, look, shown_rows)
      gauges(game)
      notice_line(game)
      advice_line(game)
    })
  })

  handle_keys(edit game)
  match game.open_page {
    none => {}
    some(:help) => page(edit game, "When the Crystals Go Dark", '?', () => pages.help())
    some(:notebook) => {
      book = game.notebook
      title = "Notebook: {book.recognized_count()} of {optics.Mineral.all.size} minerals"
      page(edit game, title, 'n', () => pages.notebook_entries(book))
    }
  }
}

// `key` is the one that opened the page, which also closes it.
fn page(edit game: App, title: Str, key: Char, contents: fn()) {
  ui.dialog("page", title, width: :fixed(80), () => {
    contents()
    if ui.is_pressed(:escape, help: "close")
        or ui.is_pressed(:char(key))
        or ui.is_pressed(:char('q')) {
      game.open_page = none
    }

    ui.key_help()
  })
}

fn handle_keys(edit game: App) {
  for (direction, arrow, letter, capital) in walking_keys {
    if ui.is_pressed(arrow) or ui.is_pressed(:char(letter)) { game.step(direction) }
    if ui.is_pressed(arrow, mods: :shift) or ui.is_pressed(:char(capital)) { game.dash(direction) }
  }

  // Shift may still be held from a dash.
  if ui.is_pressed(:char('z')) or ui.is_pressed(:char('Z')) { game.turn(:counterclockwise) }
  if ui.is_pressed(:char('x')) or ui.is_pressed(:char('X')) { game.turn(:clockwise) }
  if ui.is_pressed(:enter) { game.next_slice() }
  if ui.is_pressed(:char('n')) { game.open_page = :notebook }
  if ui.is_pressed(:char('?')) { game.open_page = :help }
  if ui.is_pressed(:char('t')) { game.take_hint() }
  if ui.is_pressed(:char('r')) { game.restart() }
  if ui.is_pressed(:char('q')) { ui.quit() }
}

fn microscope(game: App, look: Look, rows: Size) {
  // The timer's only job is to make the view run again.
  _ = ui.every("animation", if game.crossing.is_across() { spin_time } else { blink })
  crossing = game.crossing
  pose = Pose { ..crossing.pose, angle: shown_angle(game) }
  is_mote_lit = ui.elapsed().ms() / blink.ms() % 2 == 0
  trail = if crossing.is_across() { [] } else { game.hint?.trail else [] }
  scene = Scene { look, ground: crossing.ground, pose, is_mote_lit, trail }

  title = " Slice {game.slice_number}: {game.rock().title} "
  degrees = pose.angle * optics.notch_degrees
  score = " stage {degrees}° · turns {crossing.turns} · par {crossing.fewest_turns} "
  ui.canvas(height: :fixed(rows), (edit frame) => {
    eyepiece.draw(edit frame, scene)
    score_column = frame.columns - 2 - score.char_count()
    frame.put(score_column, 0, score, Style {})
    if 2 + title.size <= score_column { frame.put(2, 0, title, Style { bold: true }) }
  })
}

// Once the mote is safe on the far glass, the stage spins by itself to show off the slice.
fn shown_angle(game: App) -> optics.Angle {
  notches = if game.crossing.is_across() { ui.elapsed().ms() / spin_time.ms() } else { 0 }
  optics.turned(game.crossing.pose.angle, notches)
}

fn gauges(game: App) {
  crossing = game.crossing
  book = game.notebook
  angle = shown_angle(game)
  ui.styled_text(gauge.runs("Underfoot", crossing.underfoot(), angle, book), wraps: false)

  title = "Next {game.facing}"
  if crossing.ground.next_border(crossing.pose.spot, game.facing) is some(spot) {
    ui.styled_text(gauge.runs(title, crossing.ground.grain_at(spot), angle, book), wraps: false)
  } else {
    ui.label(" {title.pad_end(11)}the edge of the slide", style: Style { dim: true })
  }
}

fn notice_line(game: App) {
  if game.crossing.is_across() {
    return ui.label(" {result_text(game)}", style: Style { color: :green, bold: true })
  }

  ui.label(" {notice_text(game.notice)}", style: Style { color: notice_color(game.notice) })
}

table notice_color(notice: Notice) -> tui.Color {
  :welcome or :quiet                               => :usual
  :too_bright or :edge_of_slide or :turn_refused   => :yellow
  :sketched or :sketched_earlier or :recognized(_) => :cyan
}

fn notice_text(notice: Notice) -> Text {
  match notice {
    :welcome => "You're the blinking mote. Reach the right edge, on dark and dim grains only."
    :quiet => ""
    :too_bright => "Too bright to stand on. Turn the stage, or find another way."
    :edge_of_slide => "That's the edge of the slide."
    :turn_refused => "The stage won't turn further: your own grain would be too bright."
    :sketched => "You sketch this dark grain in your notebook. One more like it will name it."
    :sketched_earlier => "You've sketched a mineral. A second dark grain of it will name it."
    :recognized(mineral) => "You recognize {mineral}! Press n to read your notes."
  }
}

fn advice_line(game: App) {
  if game.crossing.is_across() {
    return ui.label(" Enter for the next slice · n notebook · r restart · ? help · q quit")
  }

  if game.hint is some(leg) {
    return ui.label(" {hint_text(leg, game.crossing.pose.spot)}", style: Style { color: :green })
  }

  keys = "arrows walk · z x turn · n notebook · t hint · r restart · ? help · q quit"
  ui.label(" {keys}", style: Style { dim: true })
}

fn hint_text(leg: Hint, mote: Spot) -> Text {
  turns = leg.turns else return "Follow the trail all the way across."
  key = if turns.spin == :clockwise { "x" } else { "z" }
  presses = "press {key} {turns.count.with_noun("time", "times")}"
  if mote == leg.end() { return "From here, {presses}." }

  // In a stencil, the mote's character may hide the last spot of the trail.
  if Direction.all.first_where(way => mote.neighbor(way) == leg.end()) is some(last_step) {
    return "Step {last_step}, and then {presses}."
  }

  "Follow the trail, and at its end {presses}."
}

fn result_text(game: App) -> Text {
  turns = game.crossing.turns.with_noun("turn", "turns")
  extra = game.crossing.turns - game.crossing.fewest_turns
  verdict = if extra == 0 { "the fewest possible" } else { "{extra} over par" }
  help = if game.hints_taken == 0 {
    ""
  } else {
    ", with {game.hints_taken.with_noun("hint", "hints")}"
  }

  "Across in {turns}, {verdict}{help}!"
}
