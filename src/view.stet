// What the screen shows, and what each key does.
import extra/term_ui as ui
import extra/tui { Key, Style }
import ./app { App, Notice }
import ./eyepiece { Look, Scene }
import ./gauge
import ./hint { Hint }
import ./layout { Layout }
import ./optics
import ./pages
import ./slice { Direction, Pose, Spot }
import ./styles { bold, muted, warning }

const blink = 400ms
const spin_time = 200ms  // for each notch

const unsaved_text = " not saved "

const walking_keys: [(Direction, Key, Char, Char); 4] = [
  (:left, :left, 'h', 'H'),
  (:down, :down, 'j', 'J'),
  (:up, :up, 'k', 'K'),
  (:right, :right, 'l', 'L'),
]

// This runs again after every key or timer, so the state may only change inside a handler.
pub fn show(edit game: App, look: Look, is_unsaved: Bool = false) {
  ui.with_size((columns, rows) => {
    plan = layout.for_screen(columns, rows)
    free_rows = rows - plan.text_rows()
    (width, height) = eyepiece.full_size(eyepiece.best_zoom(columns, free_rows))
    shown_rows = max(min(height, free_rows), 0)
    margins = (max(columns - width, 0) / 2, max(free_rows - height, 0) / 2)
    ui.column(padding: margins, () => {
      microscope(game, look, plan, shown_rows, is_unsaved)
      gauges(game, plan)
      notice_line(game, look, plan)
      advice_line(game, plan)
    })
  })

  handle_keys(edit game)
  match game.open_page {
    none => {}
    some(:help) => page(edit game, "When the Crystals Go Dark", '?', is_unsaved, () => {
      ui.scroll(pages.scroller, height: :fit, () => pages.help(look))
    })
    some(:bests) => {
      listed = game.bests.listed(game.slice_id.seed)
      page(edit game, "Best crossings", 'b', is_unsaved, () => pages.best_crossings(listed))
    }
    some(:notebook) => {
      book = game.notebook
      title = "Notebook: {book.recognized_count()} of {optics.Mineral.all.size} minerals"
      page(edit game, title, 'n', is_unsaved, () => {
        ui.scroll(pages.scroller, height: :fit, () => pages.notebook_entries(book))
      })
    }
  }
}

// Shift may still be held from a dash, or Caps Lock may be on, so a capital counts too.
fn is_typed(letter: Char) -> Bool {
  ui.is_pressed(:char(letter)) or ui.is_pressed(:char(letter.upper_ascii()))
}

// `key` is the one that opened the page, which also closes it.
fn page(edit game: App, title: Str, key: Char, is_unsaved: Bool, contents: fn()) {
  ui.dialog("page", title, width: :fixed(80), () => {
    contents()
    if is_typed('j') { ui.scroll_by(pages.scroller, 1) }
    if is_typed('k') { ui.scroll_by(pages.scroller, -1) }
    if ui.is_pressed(:escape, help: "close") or is_typed(key) or is_typed('q') { game.close_page() }

    // The page may cover the picture's own warning.
    ui.row(() => {
      ui.column(width: :fill, () => ui.key_help())
      if is_unsaved { ui.label(unsaved_text, style: warning) }
    })
  })
}

fn handle_keys(edit game: App) {
  for (direction, arrow, letter, capital) in walking_keys {
    if ui.is_pressed(arrow) or ui.is_pressed(:char(letter)) { game.step(direction) }
    if ui.is_pressed(arrow, mods: :shift) or ui.is_pressed(:char(capital)) { game.dash(direction) }
  }

  if is_typed('z') { game.turn(:counterclockwise) }
  if is_typed('x') { game.turn(:clockwise) }
  if is_typed('u') { game.take_back() }
  if ui.is_pressed(:enter) { game.next_slice() }
  if is_typed('n') { game.open(:notebook) }
  if is_typed('b') { game.open(:bests) }
  if ui.is_pressed(:char('?')) { game.open(:help) }
  if is_typed('t') { game.take_hint() }
  if is_typed('r') { game.restart() }
  if is_typed('q') { ui.quit() }
}

fn microscope(game: App, look: Look, plan: Layout, rows: Size, is_unsaved: Bool) {
  // The timer's only job is to make the view run again.
  _ = ui.every("animation", if game.crossing.is_across() { spin_time } else { blink })
  crossing = game.crossing
  pose = Pose { ..crossing.pose, angle: shown_angle(game) }
  is_mote_lit = ui.elapsed().ms() / blink.ms() % 2 == 0
  trail = if crossing.is_across() { [] } else { game.hint?.trail else [] }
  scene = Scene { look, ground: crossing.ground, pose, is_mote_lit, trail }

  title = " Slice {game.slice_id.number}: {game.slice_id.rock().title} "
  degrees = pose.angle * optics.notch_degrees
  score = " stage {degrees}° · turns {crossing.turns} · par {crossing.par} "
  if plan == :narrow { ui.label(title, style: bold) }
  ui.canvas(height: :fixed(rows), (edit frame) => {
    eyepiece.draw(edit frame, scene)
    score_column = frame.columns - 2 - score.char_count()
    frame.put(score_column, 0, score, Style {})
    if plan == :wide and 2 + title.size <= score_column { frame.put(2, 0, title, bold) }

    // It keeps to the far end of the lower border from the mark that points at the mote.
    if is_unsaved {
      column = if pose.spot.x < slice.width / 2 { frame.columns - 2 - unsaved_text.size } else { 2 }
      frame.put(column, frame.rows - 1, unsaved_text, warning)
    }
  })
}

// Once the mote is safe on the far glass, the stage spins by itself to show off the slice.
fn shown_angle(game: App) -> optics.Angle {
  notches = if game.crossing.is_across() { ui.elapsed().ms() / spin_time.ms() } else { 0 }
  optics.turned(game.crossing.pose.angle, notches)
}

fn gauges(game: App, plan: Layout) {
  crossing = game.crossing
  gauge_for(game, "Underfoot", crossing.pose.spot, plan)

  if result_takes_gauge_row(game, plan) { return }
  title = "Next {game.facing}"
  if crossing.ground.next_border(crossing.pose.spot, game.facing) is some(spot) {
    gauge_for(game, title, spot, plan)
  } else {
    message("{title.pad_end(11)}the edge of the slide", muted, plan.gauge_rows)
  }
}

fn gauge_for(game: App, title: Str, spot: Spot, plan: Layout) {
  ground = game.crossing.ground.grain_at(spot)
  runs = gauge.runs(title, ground, shown_angle(game), game.notebook, plan)
  ui.styled_text(runs, wraps: plan == :narrow)
}

// Takes exactly this many rows, however short the text is.
fn message(text: Str, style: Style, rows: Size) {
  if rows == 1 { return ui.label(" {text}", style) }
  ui.column(height: :fixed(rows), padding: (1, 0), () => ui.text(text, style))
}

fn notice_line(game: App, look: Look, plan: Layout) {
  if game.crossing.is_across() {
    rows = plan.notice_rows + if result_takes_gauge_row(game, plan) { plan.gauge_rows } else { 0 }
    text = result_lines(game).join(if rows == 1 { " " } else { "\n" })
    return message(text, Style { color: :green, bold: true }, rows)
  }

  text = notice_text(game.notice, look)
  message(text, Style { color: notice_color(game.notice) }, plan.notice_rows)
}

table notice_color(notice: Notice) -> tui.Color {
  :welcome or :welcome_back or :quiet              => :usual
  :taken_back                                      => :usual
  :too_bright or :edge_of_slide or :turn_refused   => :yellow
  :nothing_to_take_back                            => :yellow
  :sketched or :sketched_earlier or :recognized(_) => :cyan
  :already_sketched                                => :cyan
}

fn notice_text(notice: Notice, look: Look) -> Text {
  match notice {
    // On a light background, what's filled in may look dark.
    :welcome if look == :stencil =>
      "Head right, blinking mote. Filled-in grains are bright: stand only on the rest."
    :welcome => "You're the blinking mote. Reach the right edge, on dark and dim grains only."
    :welcome_back if look == :stencil =>
      "Welcome back. Filled-in grains are bright: stand only on the rest."
    :welcome_back => "Welcome back. Reach the right edge, on dark and dim grains only."
    :quiet => ""
    :too_bright => "Too bright to stand on. Turn the stage, or find another way."
    :edge_of_slide => "That's the edge of the slide."
    :turn_refused => "The stage won't turn further: your own grain would be too bright."
    :taken_back => "You take back a turn."
    :nothing_to_take_back => "There's no turn to take back."
    :sketched => "You sketch this dark grain in your notebook. One more like it will name it."
    :sketched_earlier => "You've sketched a mineral. A second dark grain of it will name it."
    :already_sketched => "You've already sketched this crystal. Find another like it."
    :recognized(mineral) => "You recognize {mineral}! Press n to read your notes."
  }
}

fn advice_line(game: App, plan: Layout) {
  // The keys are split by hand, since wrapping could part one from its meaning.
  gap = if plan == :narrow { "\n" } else { " · " }
  if game.crossing.is_across() {
    keys = "Enter for the next slice · n notebook{gap}b bests · r restart · ? help · q quit"
    return message(keys, Style {}, plan.advice_rows)
  }

  if game.hint is some(leg) {
    advice = hint_text(leg, game.crossing.pose.spot)
    return message(advice, Style { color: :green }, plan.advice_rows)
  }

  keys = "arrows go · z x turn · u undo · t hint{gap}n notes · r restart · ? help · q quit"
  message(keys, muted, plan.advice_rows)
}

fn hint_text(leg: Hint, mote: Spot) -> Text {
  turns = leg.turns else return "Follow the trail all the way across."
  key = if turns.spin == :clockwise { "x" } else { "z" }
  presses = "press {key} {turns.count.with_noun("time", "times")}"
  if mote == leg.end() { return "From here, {presses}." }

  // In a stencil, the mote's character may hide the last spot of the trail.
  if Direction.all.first_where(way => mote.neighbor(way) == leg.end()) is some(last_step) {
    return "Step {last_step}, and then {presses}."
  }

  "Follow the trail, and at its end {presses}."
}

// A result and a best may be too long for one row. They then take the second gauge's too, since at
// the far edge that has no grain to show.
fn result_takes_gauge_row(game: App, plan: Layout) -> Bool {
  plan == :wide
    and game.crossing.is_across()
    and result_lines(game).join(" ").size >= layout.wide_columns
}

fn result_lines(game: App) -> List<Text> {
  best = game.earlier_best else return [result_text(game)]
  comparison = if game.score().beats(best) { "A new best!" } else { "Best: {best.text()}." }
  [result_text(game), comparison]
}

fn result_text(game: App) -> Text {
  turns = game.crossing.turns.with_noun("turn", "turns")
  extra = game.crossing.turns - game.crossing.par
  verdict = if extra == 0 { "the fewest possible" } else { "{extra.with_commas()} over par" }
  help = if game.hints_taken == 0 {
    ""
  } else {
    ", with {game.hints_taken.with_noun("hint", "hints")}"
  }

  "Across in {turns}, {verdict}{help}!"
}
