// The message under the gauges: the welcome, refusals, and news from the notebook.
import ./app { App }
import ./eyepiece { Look }
import ./layout { expect_all_said }
import ./optics { Grain }
import ./samples { game_on }
import ./slice { Spot }
import ./slice_id { SliceId }
import ./whims { Whim, act }
import ./window { ScreenColumns, ScreenRows, Window, olivine_window, prose }

fn expect_fill_explained(screens_seen: [Text], is_stencil: Bool) {
  words = prose(screens_seen.join("\n"))
  expect words.lower_ascii().contains("fill") == is_stencil
  if is_stencil {
    expect words.contains("Filled-in grains are bright")
    expect words.contains("stand only on the rest")
      or words.contains("stand only on what isn't filled in")
  }
}

test "on any screen, the opening message and the help explain filling in just if there is any" (
  columns: ScreenColumns,
  rows: ScreenRows,
  look: Look,
  whims: [Whim; 3],
) {
  var window = Window(game_on([(:olivine, 0), (:olivine, 3)]), (columns, rows), look)
  first = window.screen()

  // Only a stencil draws the mote as a ring.
  is_stencil = first.contains(">°")
  expect_fill_explained([first], is_stencil)

  for whim in whims { act(edit window.game, whim) }
  expect_fill_explained([window.press("r")], is_stencil)

  // A step clears the opening message, which could show beside the help.
  window.game.step(:up)
  expect_fill_explained(window.scroll_through("?"), is_stencil)
}

test "a game that's carried on says welcome back, and explains filling in just if there is any" {
  set_time_limit(120s)
  game = App.resumed(App.new(SliceId(7, 1)).to_save())
  for look in Look.all {
    _ = expect_all_said((40, 24), game, look)
    screen = Window(game, (80, 24), look).screen()
    expect screen.contains("\n Welcome back")
    expect_fill_explained([screen], look == :stencil)
  }
}

test "a refusal says why" {
  expect olivine_window().press("l").contains("Too bright to stand on")
  expect olivine_window().press("h").contains("That's the edge of the slide")
  expect olivine_window().press("xlz").contains("your own grain would be too bright")
}

test "a discovery stays on the screen as the mote walks on, but a refusal doesn't" {
  var window = Window(game_on([(:garnet, 0), (:garnet, 0)]))
  expect window.press("lllllll").contains("You recognize garnet!")
  expect not olivine_window().press("lx").contains("Too bright")
}

test "the news of a sketch isn't pinned on the grain that the mote walks onto next" {
  var window = Window(game_on([(:olivine, 0), (:quartz, 2)]))
  screen = window.press("lll")
  expect window.game.notebook.grains_studied(:quartz) == 0
  expect screen.contains("sketch") and not screen.contains("this dark grain")
}

pub const reminder = "You've already sketched this crystal. Find another like it."

test "stepping onto a second piece of a sketched crystal says why it teaches nothing" {
  set_time_limit(120s)
  var window = Window(App.new(SliceId(6, 2)))
  for key in "xxxxx{"l".repeat(9)}jll{"j".repeat(7)}".chars {
    expect not window.press("{key}").contains("already")
  }

  expect window.press("j").contains(reminder)
  page = window.press("n")
  expect page.count("A sketch, with no name yet") == 2 and page.contains("0 of 9")

  // The mote stays on the muscovite, and then goes back onto the garnet.
  expect window.press("nj").contains(reminder)
  expect window.game.crossing.underfoot()?.mineral == :muscovite
  expect window.press("kk").contains(reminder)
    and window.game.crossing.underfoot()?.mineral == :garnet
}

test "a crystal is still already sketched after a restart, and the glass isn't" {
  set_time_limit(120s)
  var window = Window(App.new(SliceId(6, 2)))
  expect window.press("xxxxxll").contains("You sketch this dark grain")
  expect window.press("rxxxxxll").contains(reminder)
  expect not window.press("h").contains("already")
}

test "the reminder comes on a dim crystal, outlasts a turn, and ends at a refusal" {
  var window = Window(game_on([(:olivine, 0)]))
  expect not window.press("llhx").contains("already")
  expect window.press("hl").contains(reminder)
  expect window.press("x").contains(reminder)
  expect window.press("x").contains("won't turn further")
  expect not window.press("l").contains("already")
}

test "the reminder isn't given for a twin's next stripe or a named mineral" {
  var ground = samples.bands([(:plagioclase, 0)])
  ground.lay(Spot { x: 2, y: 18 }, Grain { id: 0, mineral: :plagioclase, extinction: 0, stripe: 2 })
  var twin = Window(samples.game_on_ground(ground))
  expect not twin.press("ll").contains("already")
  expect twin.press("lh").contains(reminder) and twin.press("h").contains(reminder)

  named = Window(game_on([(:garnet, 0), (:garnet, 0)])).press("lllh")
  expect named.contains("You recognize garnet!")
}
