// The picture, its borders and the gauges. window.tests says how a test reads the screen.
import ./samples { game_on }
import ./screens
import ./slice_id { SliceId }
import ./window { ScreenColumns, ScreenRows, Window, olivine_window }

test "the first screen has the goal, the score and the keys" {
  screen = olivine_window().screen()
  expect screen.contains("Slice 1: Garnet gneiss") and screen.contains("stage 0° · turns 0 · par 1")
  expect screen.contains("Reach the right edge") and screen.contains("q quit")
}

test "the picture follows the mote, the stage, a hint and the size of the screen" {
  var window = Window(App.new(SliceId(7, 1)))
  sizes = [((80, 24), 1), ((101, 31), 1), ((158, 41), 1), ((158, 42), 2), ((33, 12), 1)]
  for keys in ["", "xxx", "t", "LjL", "zt", "JL", "r"] {
    _ = window.press(keys)
    for (size, zoom) in sizes {
      window.session.resize(size)
      truth = screens.truth_of(window.game, zoom)
      window.look = :shaded
      screens.expect_full_color(window.frame(), truth)
      window.look = :stencil
      screens.expect_stencil(window.frame(), truth)
    }
  }
}

test "the mote blinks" {
  var window = Window(game_on([]))
  lit = window.frame().runs()
  window.session.advance(400ms)
  expect window.frame().runs() != lit
  window.session.advance(400ms)
  expect window.frame().runs() == lit
}

test "the stage spins by itself only after a crossing, and that costs no turns" {
  var window = Window(game_on([]))
  window.session.advance(1s)
  expect window.screen().contains("stage 0°")
  expect window.press("L").contains("stage 25° · turns 0")
  window.session.advance(spin_time)
  expect window.screen().contains("stage 30° · turns 0")
}

test "the picture spins with the stage after a crossing, and has no trail" {
  var window = Window(game_on([(:olivine, 0), (:quartz, 1)]))
  _ = window.press("t{"l".repeat(77)}")
  window.session.advance(1s)
  frame = window.frame()
  pose = Pose { spot: Spot { x: 77, y: 18 }, angle: 5 }
  expect frame.text().contains("stage 25°")
  screens.expect_full_color(frame, screens.Truth { ground: window.game.crossing.ground, pose })
}

test "the gauges show the grain underfoot, and the next one in the way that the mote faces" {
  var window = Window(game_on([(:garnet, 0), (:garnet, 0), (:olivine, 9)]))
  first = window.screen()
  expect first.contains("Underfoot  glass") and first.contains("Next right unknown")
  expect window.press("l").contains("Underfoot  unknown")
  known = window.press("ll")
  expect known.contains("Underfoot  garnet") and known.contains("Next right unknown")
  expect window.press("lh").contains("Next left  garnet")
  expect window.press("k").contains("Next up    the edge of the slide")
}

test "both gauges follow the stage" {
  var window = Window(game_on([(:olivine, 0), (:olivine, 0), (:olivine, 4)]))
  screen = window.press("lllxx")
  expect screen.contains("Underfoot  olivine      z ← ▆▆▆▆▆▆▆▆▆▆▂▂▂▂__▂▂[▂▂]▆▆▆▆▆▆▆▆▆▆▆▆▆▆▆▆▆▆ → x")
  expect screen.contains("Next right olivine      z ← ▆▆▆▆▆▆▆▆▆▆▆▆▆▆▆▆▆▆[▂▂]▂▂__▂▂▂▂▆▆▆▆▆▆▆▆▆▆ → x")
}

test "from 40 by 24 up, not saved can be read on the slice and on each page, and hides nothing" (
  columns: ScreenColumns,
  rows: ScreenRows,
  x: slice.Column,
) {
  var game = game_on([(:garnet, 0)])
  for _ in 0..x { game.step(:right) }
  screen = Window(game, (columns, rows), is_unsaved: true).screen()
  expect screen.contains(" not saved ")
  expect screen.replace(" not saved ", "─".repeat(11)) == Window(game, (columns, rows)).screen()
  for key in ["n", "b", "?"] {
    page = Window(game, (columns, rows), is_unsaved: true).press(key)
    expect page.words().list().join(" ").contains("│ escape close not saved │")
  }
}
