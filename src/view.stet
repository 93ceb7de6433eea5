// Puts the screen together: the picture, the gauges, a notice and a line of advice.
import extra/term_ui as ui
import extra/tui { Style }
import ./app { App, Notice }
import ./controls
import ./eyepiece { Look, Scene }
import ./gauge
import ./layout { Layout }
import ./optics
import ./pages
import ./slice { Pose, Spot }
import ./styles { bold, muted, warning }
import ./wording { unsaved_text }

const blink = 400ms
const spin_time = 200ms  // for each notch

// This runs again after every key or timer, so the state may only change inside a handler.
pub fn show(edit game: App, look: Look, is_unsaved: Bool = false) {
  result = wording.result_lines(game)
  ui.with_size((columns, rows) => {
    plan = layout.for_screen(columns, rows, result.join(" ").size)
    free_rows = rows - plan.text_rows()
    (width, height) = eyepiece.full_size(eyepiece.best_zoom(columns, free_rows))
    shown_rows = max(min(height, free_rows), 0)
    margins = (max(columns - width, 0) / 2, max(free_rows - height, 0) / 2)
    ui.column(padding: margins, () => {
      microscope(game, look, plan, shown_rows, is_unsaved)
      gauge_for(game, "Underfoot", game.crossing.pose.spot, plan)
      if plan.next_grain > 0 { next_grain_gauge(game, plan) }
      notice_line(game, look, result, plan.notice)
      advice_line(game, plan.advice)
    })
  })

  controls.handle_slice_keys(edit game)
  if game.open_page is some(page) { pages.show(edit game, page, look, is_unsaved) }
}

fn microscope(game: App, look: Look, plan: Layout, rows: Size, is_unsaved: Bool) {
  // The timer's only job is to make the view run again.
  _ = ui.every("animation", if game.crossing.is_across() { spin_time } else { blink })
  crossing = game.crossing
  pose = Pose { ..crossing.pose, angle: shown_angle(game) }
  is_mote_lit = ui.elapsed().ms() / blink.ms() % 2 == 0
  trail = if crossing.is_across() { [] } else { game.hint?.trail else [] }
  scene = Scene { look, ground: crossing.ground, pose, is_mote_lit, trail }

  (title, score) = (wording.title_text(game), wording.score_text(game, pose.angle))
  if plan.title > 0 { ui.label(title, style: bold) }
  ui.canvas(height: :fixed(rows), (edit frame) => {
    eyepiece.draw(edit frame, scene)
    score_column = frame.columns - 2 - score.char_count()
    frame.put(score_column, 0, score, Style {})
    if plan.title == 0 and 2 + title.size <= score_column { frame.put(2, 0, title, bold) }

    // It keeps to the far end of the lower border from the mark that points at the mote.
    if is_unsaved {
      column = if pose.spot.x < slice.width / 2 { frame.columns - 2 - unsaved_text.size } else { 2 }
      frame.put(column, frame.rows - 1, unsaved_text, warning)
    }
  })
}

// Once the mote is safe on the far glass, the stage spins by itself to show off the slice.
fn shown_angle(game: App) -> optics.Angle {
  notches = if game.crossing.is_across() { ui.elapsed().ms() / spin_time.ms() } else { 0 }
  optics.turned(game.crossing.pose.angle, notches)
}

fn next_grain_gauge(game: App, plan: Layout) {
  crossing = game.crossing
  title = "Next {game.facing}"
  if crossing.ground.next_border(crossing.pose.spot, game.facing) is some(spot) {
    gauge_for(game, title, spot, plan)
  } else {
    message("{title.pad_end(11)}the edge of the slide", muted, plan.next_grain)
  }
}

fn gauge_for(game: App, title: Str, spot: Spot, plan: Layout) {
  ground = game.crossing.ground.grain_at(spot)
  runs = gauge.runs(title, ground, shown_angle(game), game.notebook, plan)
  ui.styled_text(runs, wraps: plan == :narrow)
}

// Takes exactly this many rows, however short the text is.
fn message(text: Str, style: Style, rows: Size) {
  if rows == 1 { return ui.label(" {text}", style) }
  ui.column(height: :fixed(rows), padding: (1, 0), () => ui.text(text, style))
}

fn notice_line(game: App, look: Look, result: [Text], rows: Size) {
  if game.crossing.is_across() {
    text = result.join(if rows == 1 { " " } else { "\n" })
    return message(text, Style { color: :green, bold: true }, rows)
  }

  text = wording.notice_text(game.notice, look)
  message(text, Style { color: notice_color(game.notice) }, rows)
}

table notice_color(notice: Notice) -> tui.Color {
  :welcome or :welcome_back or :quiet              => :usual
  :taken_back                                      => :usual
  :too_bright or :edge_of_slide or :turn_refused   => :yellow
  :nothing_to_take_back                            => :yellow
  :sketched or :sketched_earlier or :recognized(_) => :cyan
  :already_sketched                                => :cyan
}

fn advice_line(game: App, rows: Size) {
  gap = if rows > 1 { "\n" } else { " · " }
  (text, style) = if game.crossing.is_across() {
    (wording.keys_once_across.join(gap), Style {})
  } else if game.hint is some(leg) {
    (wording.hint_text(leg, game.crossing.pose.spot), Style { color: :green })
  } else {
    (wording.keys_in_play.join(gap), muted)
  }

  message(text, style, rows)
}
