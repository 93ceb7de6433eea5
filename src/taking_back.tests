// What u does, as the screen shows it. app.tests compares it with a model.
import ./app { App }
import ./notices { reminder }
import ./samples { game_on }
import ./slice { Spot }
import ./slice_id { SliceId }
import ./whims { follow_best_way }
import ./window { Window, olivine_window, split_screen }

const taken_back = "You take back a turn."
const none_left = "There's no turn to take back."

fn expect_after(edit window: Window, keys: Str, score: Str, words: Str) {
  screen = window.press(keys)
  expect screen.contains("stage {score} ·") and screen.contains(words)
}

test "u takes back one turn at a time, until there's none left" {
  var window = Window(App.new(SliceId(7, 1)))
  expect_after(edit window, "xxxu", "10° · turns 2", taken_back)
  expect_after(edit window, "uu", "0° · turns 0", taken_back)
  expect_after(edit window, "u", "0° · turns 0", none_left)
  expect window.press("z").contains("stage 355° · turns 1 ·")
  expect_after(edit window, "u", "0° · turns 0", taken_back)
}

test "u takes back the steps since a turn, and with no turn leaves the steps and the trail" {
  var window = Window(App.new(SliceId(7, 1)))
  above_start = Spot { x: 0, y: slice.start.spot.y - 4 }
  expect_after(edit window, "xkkkkxjju", "5° · turns 1", taken_back)
  expect window.game.crossing.pose.spot == above_start
  expect_after(edit window, "u", "0° · turns 0", taken_back)
  expect window.game.crossing.pose == slice.start

  hinted = window.press("kkkkt")
  screen = window.press("u")
  expect screen.contains(none_left) and screen.contains("Follow the trail")
  expect window.game.crossing.pose.spot == above_start
    and split_screen(screen).0 == split_screen(hinted).0
}

test "u passes over a refused turn" {
  var window = Window(App.new(SliceId(6, 2)))
  expect_after(edit window, "xxxxllz", "20° · turns 4", "The stage won't turn further")
  expect_after(edit window, "u", "15° · turns 3", taken_back)
  expect window.game.crossing.pose.spot == slice.start.spot
}

test "a turn that's taken back isn't in the result or the best, and u stops at a crossing" {
  set_time_limit(120s)
  var window = Window(App.new(SliceId(7, 1)))
  _ = window.press("xzuu")
  follow_best_way(edit window.game)
  (result, before) = (window.screen(), window.game.to_save())
  expect result.contains("Across in 8 turns, the fewest possible!")
  expect window.press("u") == result and window.game.to_save() == before
  expect window.press("b").contains("par 8 · 8 turns, 0 hints")
  expect_after(edit window, "b\ru", "0° · turns 0", none_left)
  expect window.game.slice_id.number == 2
}

test "u takes away a hint, which still counts" {
  var window = Window(App.new(SliceId(7, 1)))
  first = window.screen()
  screen = window.press("xtu")
  expect split_screen(screen).0 == split_screen(first).0 and not screen.contains("trail")
  follow_best_way(edit window.game)
  expect window.screen().contains("Across in 8 turns, the fewest possible, with 1 hint!")
}

test "u doesn't reach back past a restart" {
  var window = Window(App.new(SliceId(7, 1)))
  expect_after(edit window, "xxrzu", "0° · turns 0", taken_back)
  expect_after(edit window, "u", "0° · turns 0", none_left)
}

test "u takes back any number of turns" {
  set_time_limit(120s)
  var window = Window(App.new(SliceId(7, 1)))
  expect window.press("x".repeat(1000)).contains("stage 320° · turns 1000 ·")
  expect_after(edit window, "u".repeat(999), "5° · turns 1", taken_back)
}

test "u keeps the notebook, and its message lasts until the next move" {
  var window = Window(game_on([(:olivine, 1)]))
  expect_after(edit window, "xlu", "0° · turns 0", taken_back)
  expect window.game.notebook.grains_studied(:olivine) == 1
  expect not window.press("k").contains("take back")
  expect window.press("l").contains(reminder)
  screen = window.press("u")
  expect screen.contains(none_left) and not screen.contains(reminder)
  expect not window.press("l").contains("take back")
}

test "u does nothing while a page is open" {
  expect olivine_window().press("x{each("n", "b", "?")}u\x1b") == olivine_window().press("x")
}
