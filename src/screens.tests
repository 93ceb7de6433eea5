// Reads the slice back from a screen, as a player would, and compares it with the ground.
import extra/tui { Color, Frame, Style }
import ./app { App }
import ./picture
import ./slice { Column, Pose, Row, Slice, Spot }

// What a screen should be showing. Each spot is `zoom` dots across.
pub data Truth { ground: Slice, pose: Pose, zoom: Int = 1, trail: List<Spot> = [] }

pub fn truth_of(game: App, zoom: Int = 1) -> Truth {
  Truth {
    ground: game.crossing.ground,
    pose: game.crossing.pose,
    zoom,
    trail: game.hint?.trail else [],
  }
}

data Cell { glyph: Char, style: Style }

// A character of the picture, with the spots that its two halves stand for.
data Patch { glyph: Char, style: Style, upper: Spot, lower: Spot }

fn cells_of(frame: Frame) -> List<List<Cell>> {
  frame.runs().map(runs => {
    runs.flat_map(run => run.text.char_list().map(glyph => Cell { glyph, style: run.style }))
  })
}

// Returns the column and row of the first such character.
fn position_of(cells: [List<Cell>], glyph: Char) -> (Int, Int) {
  for row, line in cells {
    if line.find_where(cell => cell.glyph == glyph) is some(column) { return (column, row) }
  }

  panic("the screen has no {glyph}")
}

// The marks on the border say where the mote is, and every other spot is counted from there. So
// this knows nothing of how the picture scrolls.
fn patches_of(frame: Frame, truth: Truth) -> List<Patch> {
  cells = cells_of(frame)
  (mote, zoom) = (truth.pose.spot, truth.zoom)
  (left, mote_row) = position_of(cells, '>')
  (mote_column, bottom) = position_of(cells, '^')
  (right, top) = position_of(cells, '»')

  var patches = List<Patch>()
  for row in top..bottom {
    for column in left + 1..right {
      cell = cells[row][column]
      dot_column = mote.x * zoom + column - mote_column
      dot_row = 2 * (mote.y * zoom / 2 + row - mote_row)
      if Column.of(dot_column.floor_div(zoom)) is some(x)
          and Row.of(dot_row.floor_div(zoom)) is some(y) {
        (upper, lower) = (Spot { x, y }, Spot { x, y: (dot_row + 1) / zoom })
        patches.push(Patch { glyph: cell.glyph, style: cell.style, upper, lower })
      } else {
        expect cell.glyph == ' '
      }
    }
  }

  // The picture fills its border, or else all of the slice is there.
  expect patches.size
    == min(right - left - 1, slice.width * zoom) * min(bottom - top, slice.height * zoom / 2)
  expect patches.any(patch => patch.upper == mote or patch.lower == mote)
  patches
}

// Returns the character that stands for this spot.
pub fn glyph_at(frame: Frame, truth: Truth, spot: Spot) -> Char {
  patches_of(frame, truth).first_where(patch => patch.upper == spot or patch.lower == spot)?.glyph
    else panic("the spot is off the screen")
}

// Returns the color of each half of each character.
fn dots_of(frame: Frame, truth: Truth) -> List<(Spot, Color)> {
  patches = patches_of(frame, truth)
  expect patches.all(patch => patch.glyph == '▀' and not patch.style.reverse)
  patches.map(patch => (patch.upper, patch.style.color))
    + patches.map(patch => (patch.lower, patch.style.background))
}

// Every dot has the color of its own spot, at the stage's angle.
pub fn expect_full_color(frame: Frame, truth: Truth) {
  for (spot, color) in dots_of(frame, truth) {
    if spot == truth.pose.spot {
      expect color is :rgb(255, 255, 255) | :rgb(255, 60, 30)
    } else if truth.trail.has(spot) {
      expect color == :rgb(20, 255, 60)
    } else {
      hue = picture.spot_color(truth.ground, spot, truth.pose.angle)
      expect color == :rgb(u8(hue.red), u8(hue.green), u8(hue.blue))
    }
  }
}

// How bright one of a terminal's 256 colors looks. The first 16 are the user's to choose, so they
// have no known brightness. A cube of six levels follows them, and then a ramp of grays.
fn brightness(color: Color) -> Int {
  :numbered(byte) = color else panic("{color} isn't one of the 256 colors")
  number = Int(byte)
  expect number >= 16
  if number >= 232 { return 8 + 10 * (number - 232) }
  (levels, cube) = ([0, 95, 135, 175, 215, 255], number - 16)
  (3 * levels[cube / 36] + 6 * levels[cube / 6 % 6] + levels[cube % 6]) / 10
}

// With 256 colors, all that can be stood on is still darker than all that can't.
pub fn expect_darker_footing(frame: Frame, truth: Truth) {
  var footing = List<Int>(), barred = List<Int>()
  for (spot, color) in dots_of(frame, truth) {
    if spot == truth.pose.spot or truth.trail.has(spot) { continue }
    edit shades = if truth.ground.can_stand(Pose { ..truth.pose, spot }) { footing } else { barred }
    shades.push(brightness(color))
  }

  expect footing.max() is some(lightest) and barred.min() is some(darkest) and lightest < darkest
}

// A half of a character is filled in just when its spot can't be stood on.
pub fn expect_stencil(frame: Frame, truth: Truth) {
  for patch in patches_of(frame, truth) {
    if patch.upper == truth.pose.spot {
      expect patch.glyph == '°'
    } else if patch.lower == truth.pose.spot {
      expect patch.glyph == 'o'
    } else if truth.trail.has(patch.upper) or truth.trail.has(patch.lower) {
      expect patch.glyph == '*'
    } else {
      is_upper_open = truth.ground.can_stand(Pose { ..truth.pose, spot: patch.upper })
      is_lower_open = truth.ground.can_stand(Pose { ..truth.pose, spot: patch.lower })
      expect match (is_upper_open, is_lower_open) {
        (true, true) => patch.glyph is ' ' | '·'
        (true, false) => patch.glyph == '▄'
        (false, true) => patch.glyph == '▀'
        (false, false) => patch.glyph is '█' | '▓' | '▒'
      }

      // Ink that's rounded to the background's color would look blank.
      expect patch.style.color is :usual or patch.style.color != patch.style.background
      expect patch.style.background is :usual | :black and not patch.style.reverse
    }
  }
}
