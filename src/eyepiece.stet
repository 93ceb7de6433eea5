// Draws the slice in a frame, with two dots to each character.
import extra/tui { Color, Frame, Style }
import ./picture { Rgb }
import ./slice { Column, Pose, Row, Slice, Spot }

const rim = Style { dim: true }
const pointer = Style { color: :yellow, bold: true }

// The mote blinks between these, so that it stands out beside a grain of any color.
const mote_lit = Rgb { red: 255, green: 255, blue: 255 }
const mote_unlit = Rgb { red: 255, green: 60, blue: 30 }
const trail_color = Rgb { red: 20, green: 255, blue: 60 }

pub data Scene { ground: read Slice, pose: Pose, is_mote_lit: Bool, trail: List<Spot> = [] }

// Returns the columns and rows that the whole slice takes with its border, if each spot is `zoom`
// dots across.
pub fn full_size(zoom: Int) -> (Int, Int) { (slice.width * zoom + 2, slice.height * zoom / 2 + 2) }

// Returns the largest zoom at which the slice fits, or 1 if it has to scroll.
pub fn best_zoom(columns: Int, rows: Int) -> Int {
  max(1, min((columns - 2) / slice.width, (rows - 2) * 2 / slice.height))
}

// Returns the first of the `total` places to show, so that `focus` is near the middle.
fn scroll(focus: Int, shown: Int, total: Int) -> Int {
  max(0, min(focus - shown / 2, total - shown))
}

pub fn draw(edit frame: Frame, scene: Scene) {
  zoom = best_zoom(frame.columns, frame.rows)
  (columns, rows) = (frame.columns - 2, frame.rows - 2)
  (mote_column, mote_row) = (scene.pose.spot.x * zoom, scene.pose.spot.y * zoom / 2)
  left = scroll(mote_column, columns, slice.width * zoom)
  top = scroll(mote_row, rows, slice.height * zoom / 2)
  for row in 0..rows {
    for column in 0..columns {
      x = Column.of((left + column) / zoom) else continue
      upper = Row.of((top + row) * 2 / zoom) else continue
      lower = Row.of(((top + row) * 2 + 1) / zoom) else continue
      (glyph, style) = cell(scene, Spot { x, y: upper }, Spot { x, y: lower })
      frame.put(column + 1, row + 1, glyph, style)
    }
  }

  draw_border(edit frame, mote_column - left + 1, mote_row - top + 1)
}

fn cell(scene: Scene, upper: Spot, lower: Spot) -> (Str, Style) {
  ("▀", Style { color: dot_color(scene, upper), background: dot_color(scene, lower) })
}

fn dot_color(scene: Scene, spot: Spot) -> Color {
  color = if spot == scene.pose.spot {
    if scene.is_mote_lit { mote_lit } else { mote_unlit }
  } else if scene.trail.has(spot) {
    trail_color
  } else {
    picture.spot_color(scene.ground, spot, scene.pose.angle)
  }

  terminal_color(color)
}

pub fn terminal_color(color: Rgb) -> Color { :rgb(u8(color.red), u8(color.green), u8(color.blue)) }

// Like cross hairs, the marks on the border point at the mote.
fn draw_border(edit frame: Frame, mote_column: Int, mote_row: Int) {
  (right, bottom) = (frame.columns - 1, frame.rows - 1)
  line = "─".repeat(max(right - 1, 0))
  frame.put(0, 0, "╭{line}╮", rim)
  frame.put(0, bottom, "╰{line}╯", rim)
  for row in 1..bottom {
    frame.put(0, row, "│", rim)
    frame.put(right, row, "»", Style { color: :green })
  }

  frame.put(mote_column, bottom, "^", pointer)
  frame.put(0, mote_row, ">", pointer)
}
