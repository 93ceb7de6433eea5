// Draws the slice in a frame, with two dots to each character.
import extra/tui { Color, Frame, Style }
import ./optics { Grain }
import ./picture { Rgb }
import ./slice { Column, Pose, Row, Slice, Spot }
import ./styles { muted }

const pointer = Style { color: :yellow, bold: true }

// The mote blinks between these, so that it stands out beside a grain of any color.
const mote_lit = Rgb { red: 255, green: 255, blue: 255 }
const mote_unlit = Rgb { red: 255, green: 60, blue: 30 }
const trail_color = Rgb { red: 20, green: 255, blue: 60 }

// With 16 colors or none, dim and bright shades would be rounded into each other. A stencil fills
// in just the bright spots.
pub type Look = shaded | stencil

pub data Scene {
  look: Look = :shaded,
  ground: read Slice,
  pose: Pose,
  is_mote_lit: Bool,
  trail: List<Spot> = [],
}

// Returns the columns and rows that the whole slice takes with its border, if each spot is `zoom`
// dots across.
pub fn full_size(zoom: Int) -> (Int, Int) { (slice.width * zoom + 2, slice.height * zoom / 2 + 2) }

// Returns the largest zoom at which the slice fits, or 1 if it has to scroll.
pub fn best_zoom(columns: Int, rows: Int) -> Int {
  max(1, min((columns - 2) / slice.width, (rows - 2) * 2 / slice.height))
}

// Returns the first of the `total` places to show, so that `focus` is near the middle.
fn scroll(focus: Int, shown: Int, total: Int) -> Int {
  max(0, min(focus - shown / 2, total - shown))
}

pub fn draw(edit frame: Frame, scene: Scene) {
  zoom = best_zoom(frame.columns, frame.rows)
  (columns, rows) = (frame.columns - 2, frame.rows - 2)
  (mote_column, mote_row) = (scene.pose.spot.x * zoom, scene.pose.spot.y * zoom / 2)
  left = scroll(mote_column, columns, slice.width * zoom)
  top = scroll(mote_row, rows, slice.height * zoom / 2)
  for row in 0..rows {
    for column in 0..columns {
      x = Column.of((left + column) / zoom) else continue
      upper = Row.of((top + row) * 2 / zoom) else continue
      lower = Row.of(((top + row) * 2 + 1) / zoom) else continue
      (glyph, style) = cell(scene, Spot { x, y: upper }, Spot { x, y: lower })
      frame.put(column + 1, row + 1, glyph, style)
    }
  }

  draw_border(edit frame, mote_column - left + 1, mote_row - top + 1)
}

spec fn is_footing(scene: Scene, spot: Spot) -> Bool {
  scene.ground.can_stand(Pose { spot, angle: scene.pose.angle })
}

spec fn is_covered(scene: Scene, spot: Spot) -> Bool {
  spot == scene.pose.spot or scene.trail.has(spot)
}

spec fn is_true_shade(scene: Scene, spot: Spot, color: Color) -> Bool {
  if is_covered(scene, spot) { return true }
  :rgb(red, green, blue) = color else return false
  luma = (3 * red + 6 * green + blue) / 10
  if is_footing(scene, spot) { luma <= 48 } else { luma >= 70 }
}

fn cell(scene: Scene, upper: Spot, lower: Spot) -> (Str, Style) {
  // At the stage's angle, each half is dark if it can be stood on, and light if it can't.
  claim if scene.look == :shaded {
    (glyph, style) = result
    glyph == "▀"
      and not style.reverse
      and is_true_shade(scene, upper, style.color)
      and is_true_shade(scene, lower, style.background)
  }

  // In a stencil, each half is filled in just when it can't be stood on.
  claim if scene.look == :stencil
      and not is_covered(scene, upper)
      and not is_covered(scene, lower) {
    match (is_footing(scene, upper), is_footing(scene, lower)) {
      (true, true) => result.0 is " " | "·"
      (true, false) => result.0 == "▄"
      (false, true) => result.0 == "▀"
      (false, false) => result.0 is "█" | "▓" | "▒"
    }
  }

  // What's filled in is light and the rest is black, and not the other way round.
  claim if scene.look == :stencil
      and not is_covered(scene, upper)
      and not is_covered(scene, lower) {
    style = result.1
    style == Style { color: style.color, background: :black }
      and (is_footing(scene, upper) or is_true_shade(scene, upper, style.color))
      and (is_footing(scene, lower) or is_true_shade(scene, lower, style.color))
  }

  if scene.look == :stencil { return stencil_cell(scene, upper, lower) }
  ("▀", Style { color: dot_color(scene, upper), background: dot_color(scene, lower) })
}

pub proof fn a_quarter_turn_changes_no_cell(scene: Scene, upper: Spot, lower: Spot) {
  spec pose = Pose { ..scene.pose, angle: (scene.pose.angle + 18) % 72 }
  claim cell(Scene { ..scene, pose }, upper, lower) == cell(scene, upper, lower)
}

// Neighboring grains can be told apart by these, even with no color.
const hatchings: [Str; 3] = ["█", "▓", "▒"]

fn stencil_cell(scene: Scene, upper: Spot, lower: Spot) -> (Str, Style) {
  mote = Style { color: :white, background: :black, bold: true, reverse: scene.is_mote_lit }
  if scene.pose.spot == upper { return ("°", mote) }
  if scene.pose.spot == lower { return ("o", mote) }
  if scene.trail.has(upper) or scene.trail.has(lower) { return ("*", on_black(:green)) }

  match (bright_grain(scene, upper), bright_grain(scene, lower)) {
    (some(grain), some(_)) => (hatchings[grain.id % 3], lit(grain))
    (some(grain), none) => ("▀", lit(grain))
    (none, some(grain)) => ("▄", lit(grain))
    (none, none) =>
      (if scene.ground.grain_at(upper)?.mineral == :garnet { "·" } else { " " }, on_black(:red))
  }
}

fn bright_grain(scene: Scene, spot: Spot) -> Grain? {
  if scene.ground.can_stand(Pose { ..scene.pose, spot }) {
    none
  } else {
    scene.ground.grain_at(spot)
  }
}

fn lit(grain: Grain) -> Style { on_black(terminal_color(picture.brightest_color(grain))) }

fn on_black(color: Color) -> Style { Style { color, background: :black } }

fn dot_color(scene: Scene, spot: Spot) -> Color {
  color = if spot == scene.pose.spot {
    if scene.is_mote_lit { mote_lit } else { mote_unlit }
  } else if scene.trail.has(spot) {
    trail_color
  } else {
    picture.spot_color(scene.ground, spot, scene.pose.angle)
  }

  terminal_color(color)
}

pub fn terminal_color(color: Rgb) -> Color { :rgb(u8(color.red), u8(color.green), u8(color.blue)) }

// Like cross hairs, the marks on the border point at the mote.
fn draw_border(edit frame: Frame, mote_column: Int, mote_row: Int) {
  (right, bottom) = (frame.columns - 1, frame.rows - 1)
  line = "─".repeat(max(right - 1, 0))
  frame.put(0, 0, "╭{line}╮", muted)
  frame.put(0, bottom, "╰{line}╯", muted)
  for row in 1..bottom {
    frame.put(0, row, "│", muted)
    frame.put(right, row, "»", Style { color: :green })
  }

  frame.put(mote_column, bottom, "^", pointer)
  frame.put(0, mote_row, ">", pointer)
}
