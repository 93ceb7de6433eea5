import colors
import random
import ./rock
import ./samples { bands, jumbled }
import ./screens { Truth }

fn drawn(size: (Int, Int), spot: Spot) -> List<Text> {
  var frame = Frame.new(size)
  ground = Slice.bare()
  draw(edit frame, Scene { ground, pose: Pose { spot, angle: 0 }, is_mote_lit: true })
  frame.text().lines().map(line => "{line}")
}

test "the slice is as large as the frame has room for" {
  expect best_zoom(80, 20) == 1 and best_zoom(158, 38) == 2 and best_zoom(157, 90) == 1
  expect best_zoom(0, 0) == 1 and full_size(2) == (158, 38)
}

test "the border points at the mote" {
  lines = drawn((80, 20), Spot { x: 3, y: 5 })
  expect lines[3] == ">{"▀".repeat(78)}»" and lines[19].starts_with("╰───^─")
}

test "a small frame scrolls to keep the mote in view" (spot: Spot) {
  lines = drawn((20, 8), spot)
  expect lines[1..7].any(line => line.starts_with(">"))
  expect lines[7].starts_with("╰") and lines[7].contains("^") and lines[7].ends_with("╯")
  expect lines[1..7].all(line => line.count("▀") == 18)
}

test "a spot is the upper or the lower half of a character" {
  ground = Slice.bare()
  scene = Scene { ground, pose: slice.start, is_mote_lit: true }
  (_, style) = cell(scene, slice.start.spot, Spot { x: 0, y: 19 })
  expect style == Style { color: :rgb(255, 255, 255), background: :rgb(12, 18, 38) }
}

test "a trail is drawn over the ground" {
  ground = Slice.bare()
  ahead = Spot { x: 1, y: 18 }
  scene = Scene { ground, pose: slice.start, is_mote_lit: true, trail: [ahead] }
  expect dot_color(scene, ahead) == :rgb(20, 255, 60)
}

test "a stencil fills in just what can't be stood on" {
  var ground = bands([(:olivine, 9), (:olivine, 2), (:garnet, 0), (:quartz, 0), (:quartz, 4)])
  ground.lay(Spot { x: 11, y: 18 }, Grain { id: 5, mineral: :calcite, extinction: 9 })
  ground.lay(Spot { x: 12, y: 19 }, Grain { id: 5, mineral: :calcite, extinction: 9 })
  var frame = Frame.new((80, 20))
  draw(edit frame, Scene {
    look: :stencil,
    ground,
    pose: slice.start,
    is_mote_lit: true,
    trail: [Spot { x: 13, y: 19 }],
  })

  expect frame.text().lines()[10].starts_with(">°██  ··  ▓▓▀▄* ")
}

test "a cut slice is drawn exactly the same after a quarter turn" (
  angle: optics.Angle,
  look: Look,
  x: Column,
) {
  var rng = random.new(angle)
  ground = rock.cut(:gneiss, edit rng)
  before = Scene { look, ground, pose: Pose { ..slice.start, angle }, is_mote_lit: true }
  after = Scene { ..before, pose: Pose { ..slice.start, angle: (angle + 18) % 72 } }
  for y in 0..slice.height by 2 {
    (upper, lower) = (Spot { x, y }, Spot { x, y: y + 1 })
    expect cell(before, upper, lower) == cell(after, upper, lower)
  }
}

fn expect_drawn_truly(size: (Int, Int), truth: Truth) {
  scene = Scene { ground: truth.ground, pose: truth.pose, is_mote_lit: true, trail: truth.trail }
  var shaded = Frame.new(size), stencil = Frame.new(size)
  draw(edit shaded, scene)
  screens.expect_full_color(shaded, truth)
  draw(edit stencil, Scene { ..scene, look: :stencil })
  screens.expect_stencil(stencil, truth)
}

test "every dot shows its own spot at the stage's angle, at each zoom" {
  (size, zoom) = each(((80, 20), 1), ((157, 40), 1), ((158, 38), 2), ((237, 57), 3))
  pose = Pose { spot: Spot { x: 41, y: each(16, 17) }, angle: 29 }
  trail = [Spot { x: 42, y: 17 }, Spot { x: 43, y: 17 }, Spot { x: 43, y: 18 }]
  expect_drawn_truly(size, Truth { ground: jumbled(:marble, 1), pose, zoom, trail })
}

test "a picture that's scrolled to a corner or to the middle shows the right ground" {
  size = each((30, 20), (80, 9), (31, 10))
  (x, y) = each((0, 0), (77, 0), (0, 35), (77, 35), (40, 21))
  pose = Pose { spot: Spot { x, y }, angle: 7 }
  expect_drawn_truly(size, Truth { ground: jumbled(:marble, 2), pose })
}

// These run from room for one character to more than the slice needs, at a zoom of 1.
type FrameColumns = Int where 3 <= it <= 90
type FrameRows = Int where 3 <= it <= 24

test "a frame of any size shows the ground around the mote" (
  columns: FrameColumns,
  rows: FrameRows,
  pose: Pose,
  kind: rock.Rock,
) {
  expect_drawn_truly((columns, rows), Truth { ground: jumbled(kind, 3), pose })
}

// Returns what a terminal with these colors shows of the scene.
fn on_terminal(scene: Scene, palette: colors.ColorSupport) -> Frame {
  var frame = Frame.new((80, 20)), pane = tui.Pane.new(80, 20, 0)
  var display = tui.Display.new(tui.Modes { palette })
  draw(edit frame, scene)
  _ = pane.push(display.draw(frame).bytes)
  pane.frame(0)
}

// Has a row for each mineral, with a grain in each of its three hues for each of 13 dark angles.
fn color_chart() -> Slice {
  var chart = Slice.bare()
  for spot in slice.all_spots() {
    (id, mineral) = (spot.x / 2, optics.Mineral.all[spot.y / 4])
    chart.lay(spot, Grain { id, mineral, extinction: id / 3 })
  }

  chart
}

test "rounding to 256 or 16 colors doesn't hide where the mote can stand" {
  truth = Truth { ground: color_chart(), pose: Pose { ..slice.start, angle: each(0..18) } }
  scene = Scene { ground: truth.ground, pose: truth.pose, is_mote_lit: true }
  screens.expect_darker_footing(on_terminal(scene, :ansi256), truth)
  screens.expect_stencil(on_terminal(Scene { ..scene, look: :stencil }, :ansi16), truth)
}
