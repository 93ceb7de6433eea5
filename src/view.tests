// A Session runs the view with no terminal.
import ./notebook
import ./puzzle { Puzzle }
import ./samples { game_on, jumbled_game }
import ./screens
import ./slice_id { SliceId }
import ./whims { Whim, act, best_way, follow_best_way }
import ./window { ScreenColumns, ScreenRows, Window, picture_rows, prose, split_screen }

fn frame_of(edit session: ui.Session, edit game: App, look: Look) -> tui.Frame {
  session.render((edit provider) => with ui.View = edit provider { show(edit game, look) })
}

fn render(edit session: ui.Session, edit game: App) -> Text {
  frame_of(edit session, edit game, :shaded).text()
}

fn play(edit game: App, keys: Str) -> Text {
  var session = ui.Session.new((80, 24))
  session.send_keys(keys)
  render(edit session, edit game)
}

// Returns the screen after these keys, on a slice with one olivine that's dim from 5° to 25°.
fn screen_after(keys: Str) -> Text {
  var game = game_on([(:olivine, 3)])
  play(edit game, keys)
}

test "the first screen has the goal, the score and the keys" {
  screen = screen_after("")
  expect screen.contains("Slice 1: Garnet gneiss") and screen.contains("stage 0° · turns 0 · par 1")
  expect screen.contains("Reach the right edge") and screen.contains("q quit")
}

test "a refusal says why" {
  expect screen_after("l").contains("Too bright to stand on")
  expect screen_after("h").contains("That's the edge of the slide")
  expect screen_after("xlz").contains("your own grain would be too bright")
}

test "the gauges show the grain underfoot, and the next one in the way that the mote faces" {
  var game = game_on([(:garnet, 0), (:garnet, 0), (:olivine, 9)])
  first = play(edit game, "")
  expect first.contains("Underfoot  glass") and first.contains("Next right unknown")
  expect play(edit game, "l").contains("Underfoot  unknown")
  known = play(edit game, "ll")
  expect known.contains("Underfoot  garnet") and known.contains("Next right unknown")
  expect play(edit game, "lh").contains("Next left  garnet")
  expect play(edit game, "k").contains("Next up    the edge of the slide")
}

test "both gauges follow the stage" {
  var game = game_on([(:olivine, 0), (:olivine, 0), (:olivine, 4)])
  screen = play(edit game, "lllxx")
  expect screen.contains("Underfoot  olivine      z ← ▆▆▆▆▆▆▆▆▆▆▂▂▂▂__▂▂[▂▂]▆▆▆▆▆▆▆▆▆▆▆▆▆▆▆▆▆▆ → x")
  expect screen.contains("Next right olivine      z ← ▆▆▆▆▆▆▆▆▆▆▆▆▆▆▆▆▆▆[▂▂]▂▂__▂▂▂▂▆▆▆▆▆▆▆▆▆▆ → x")
}

test "the mote blinks" {
  var game = game_on([]), session = ui.Session.new((80, 24))
  lit = frame_of(edit session, edit game, :shaded).runs()
  session.advance(400ms)
  expect frame_of(edit session, edit game, :shaded).runs() != lit
  session.advance(400ms)
  expect frame_of(edit session, edit game, :shaded).runs() == lit
}

test "a discovery stays on the screen as the mote walks on, but a refusal doesn't" {
  var game = game_on([(:garnet, 0), (:garnet, 0)])
  expect play(edit game, "lllllll").contains("You recognize garnet!")
  expect not screen_after("lx").contains("Too bright")
}

test "the news of a sketch isn't pinned on the grain that the mote walks onto next" {
  var game = game_on([(:olivine, 0), (:quartz, 2)])
  screen = play(edit game, "lll")
  expect game.notebook.grains_studied(:quartz) == 0
  expect screen.contains("sketch") and not screen.contains("this dark grain")
}

const already = "You've already sketched this crystal. Find another like it."

test "stepping onto a second piece of a sketched crystal says why it teaches nothing" {
  set_time_limit(120s)
  var game = App.new(SliceId(6, 2))
  for key in "xxxxx{"l".repeat(9)}jll{"j".repeat(7)}".chars {
    expect not play(edit game, "{key}").contains("already")
  }

  expect play(edit game, "j").contains(already)
  page = play(edit game, "n")
  expect page.count("A sketch, with no name yet") == 2 and page.contains("0 of 9")

  // The mote stays on the muscovite, and then goes back onto the garnet.
  expect play(edit game, "nj").contains(already)
  expect game.crossing.underfoot()?.mineral == :muscovite
  expect play(edit game, "kk").contains(already) and game.crossing.underfoot()?.mineral == :garnet
}

test "a crystal is still already sketched after a restart, and the glass isn't" {
  set_time_limit(120s)
  var game = App.new(SliceId(6, 2))
  expect play(edit game, "xxxxxll").contains("You sketch this dark grain")
  expect play(edit game, "rxxxxxll").contains(already)
  expect not play(edit game, "h").contains("already")
}

test "the reminder comes on a dim crystal, outlasts a turn, and ends at a refusal" {
  var game = game_on([(:olivine, 0)])
  expect not play(edit game, "llhx").contains("already")
  expect play(edit game, "hl").contains(already)
  expect play(edit game, "x").contains(already)
  expect play(edit game, "x").contains("won't turn further")
  expect not play(edit game, "l").contains("already")
}

test "the reminder isn't given for a twin's next stripe, a named mineral or another slice" {
  var ground = samples.bands([(:plagioclase, 0)])
  twin = optics.Grain { id: 0, mineral: :plagioclase, extinction: 0, stripe: 2 }
  ground.lay(slice.Spot { x: 2, y: 18 }, twin)
  var game = App.with_puzzle(SliceId(7, 1), Puzzle.of(ground) else panic("the twin is dark"))
  expect not play(edit game, "ll").contains("already")
  expect play(edit game, "lh").contains(already) and play(edit game, "h").contains(already)

  var named = game_on([(:garnet, 0), (:garnet, 0)])
  expect play(edit named, "lllh").contains("You recognize garnet!")

  var book = notebook.Notebook.new()
  expect book.observe(SliceId(7, 1), twin, 1) and book.has_unnamed_sketch(SliceId(7, 1), twin)
  expect not book.has_unnamed_sketch(SliceId(7, 2), twin)
}

test "the stage spins by itself only after a crossing, and that costs no turns" {
  var game = game_on([]), session = ui.Session.new((80, 24))
  session.advance(1s)
  expect render(edit session, edit game).contains("stage 0°")
  session.send_keys("L")
  expect render(edit session, edit game).contains("stage 25° · turns 0")
  session.advance(spin_time)
  expect render(edit session, edit game).contains("stage 30° · turns 0")
}

test "the picture follows the mote, the stage, a hint and the size of the screen" {
  var game = App.new(SliceId(7, 1)), session = ui.Session.new((80, 24))
  sizes = [((80, 24), 1), ((101, 31), 1), ((158, 41), 1), ((158, 42), 2), ((33, 12), 1)]
  for keys in ["", "xxx", "t", "LjL", "zt", "JL", "r"] {
    session.send_keys(keys)
    for (size, zoom) in sizes {
      session.resize(size)
      shaded = frame_of(edit session, edit game, :shaded)
      screens.expect_full_color(shaded, screens.truth_of(game, zoom))
      stencil = frame_of(edit session, edit game, :stencil)
      screens.expect_stencil(stencil, screens.truth_of(game, zoom))
    }
  }
}

test "the picture spins with the stage after a crossing, and has no trail" {
  var game = game_on([(:olivine, 0), (:quartz, 1)]), session = ui.Session.new((80, 24))
  session.send_keys("t{"l".repeat(77)}")
  session.advance(1s)
  frame = frame_of(edit session, edit game, :shaded)
  pose = Pose { spot: slice.Spot { x: 77, y: 18 }, angle: 5 }
  expect frame.text().contains("stage 25°")
  screens.expect_full_color(frame, screens.Truth { ground: game.crossing.ground, pose })
}

fn play_on(size: (Int, Int), edit game: App, keys: Str, look: Look = :shaded) -> Text {
  var session = ui.Session.new(size)
  session.send_keys(keys)
  frame_of(edit session, edit game, look).text()
}

fn expect_fill_explained(screens_seen: [Text], is_stencil: Bool) {
  words = prose(screens_seen.join("\n"))
  expect words.lower_ascii().contains("fill") == is_stencil
  if is_stencil {
    expect words.contains("Filled-in grains are bright")
    expect words.contains("stand only on the rest")
      or words.contains("stand only on what isn't filled in")
  }
}

test "on any screen, the opening message and the help explain filling in just if there is any" (
  columns: ScreenColumns,
  rows: ScreenRows,
  look: Look,
  whims: [Whim; 3],
) {
  var game = game_on([(:olivine, 0), (:olivine, 3)])
  first = play_on((columns, rows), edit game, "", look)

  // Only a stencil draws the mote as a ring.
  is_stencil = first.contains(">°")
  expect_fill_explained([first], is_stencil)

  for whim in whims { act(edit game, whim) }
  expect_fill_explained([play_on((columns, rows), edit game, "r", look)], is_stencil)

  // A step clears the opening message, which could show beside the help.
  game.step(:up)
  expect_fill_explained(Window(game, (columns, rows), look).scroll_through("?"), is_stencil)
}

test "a game that's carried on says welcome back, and explains filling in just if there is any" {
  set_time_limit(120s)
  var game = App.resumed(App.new(SliceId(7, 1)).to_save())
  for look in Look.all {
    _ = layout.expect_all_said((40, 24), game, look)
    screen = play_on((80, 24), edit game, "", look)
    expect screen.contains("\n Welcome back")
    expect_fill_explained([screen], look == :stencil)
  }
}

fn unsaved_screen(size: (Int, Int), take game: App, keys: Str) -> Text {
  var session = ui.Session.new(size)
  session.send_keys(keys)
  session
    .render((edit provider) => with ui.View = edit provider {
      show(edit game, :shaded, is_unsaved: true)
    })
    .text()
}

test "from 40 by 24 up, not saved can be read on the slice and on each page, and hides nothing" (
  columns: ScreenColumns,
  rows: ScreenRows,
  x: slice.Column,
) {
  var game = game_on([(:garnet, 0)])
  for _ in 0..x { game.step(:right) }
  screen = unsaved_screen((columns, rows), game, "")
  expect screen.contains(" not saved ")
  expect screen.replace(" not saved ", "─".repeat(11)) == play_on((columns, rows), edit game, "")
  for key in ["n", "b", "?"] {
    words = unsaved_screen((columns, rows), game, key).words().list().join(" ")
    expect words.contains("│ escape close not saved │")
  }
}
