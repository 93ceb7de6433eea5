// What the screen says once the mote is across.
import ./app { App }
import ./samples { game_on }
import ./slice_id { SliceId }
import ./whims { follow_best_way }
import ./window { Window, olivine_window, picture_rows, prose, split_screen }

// Starts the slice again, presses these keys, and crosses. Returns the words under the picture.
fn result_after(edit window: Window, keys: Str) -> Text {
  _ = window.press("r{keys}")
  follow_best_way(edit window.game)
  prose(split_screen(window.screen()).1)
}

test "a finished crossing is scored, and can't be moved" {
  expect olivine_window()
    .press("x{"l".repeat(77)}xh")
    .contains("Across in 1 turn, the fewest possible!")
  expect olivine_window().press("xxx{"l".repeat(77)}").contains("Across in 3 turns, 2 over par!")
}

test "a result has commas in both of its numbers" {
  set_time_limit(120s)
  var window = Window(App.new(SliceId(7, 1)))
  for _ in 0..500 {
    window.game.turn(:clockwise)
    window.game.turn(:counterclockwise)
  }

  follow_best_way(edit window.game)
  expect window.screen().contains("Across in 1,008 turns, 1,000 over par!")
}

test "a long result still has room to say how to go on" {
  var window = Window(game_on([(:garnet, 0), (:olivine, 7), (:garnet, 0), (:olivine, 14)]))
  screen = window.press("ttxxxxxLLLxxxxxxxLLL")
  expect screen.contains("Across in 12 turns, the fewest possible, with 2 hints!")
  expect screen.contains("Enter for the next slice")
}

test "a result says how it compares with the best, unless it's the first" {
  var window =
    Window(game_on([(:olivine, 10), (:garnet, 0), (:olivine, 12)]), each((80, 24), (40, 24)))
  for (keys, words) in [
    ("xz", "Across in 8 turns, 2 over par!"),
    ("tt", "Across in 6 turns, the fewest possible, with 2 hints! A new best!"),
    ("t", "Across in 6 turns, the fewest possible, with 1 hint! A new best!"),
    ("t", "Across in 6 turns, the fewest possible, with 1 hint! Best: 6 turns, 1 hint."),
    ("xz", "Across in 8 turns, 2 over par! Best: 6 turns, 1 hint."),
  ] {
    expect result_after(edit window, keys).contains("the edge of the slide {words} Enter")
  }
}

test "a long result and its best can be read, and the slice stays put" {
  (size, hints) = (each((80, 24), (40, 24), (79, 24), (120, 40)), each(9, 10))
  var window = Window(game_on([(:garnet, 0), (:olivine, 7), (:garnet, 0), (:olivine, 14)]), size)
  place = picture_rows(window.screen())
  _ = result_after(edit window, "t".repeat(hints))
  result =
    "Across in 12 turns, the fewest possible, with {hints} hints! Best: 12 turns, {hints} hints."
  expect result_after(edit window, "t".repeat(hints)).contains("{result} Enter")
  screen = window.screen()
  expect picture_rows(screen) == place and screen.contains("q quit")
}

test "the bests outlast the next slice, whose first crossing has none to beat" {
  var window = Window(game_on([]))
  expect window.press("L\r").contains("Slice 2")
  expect result_after(edit window, "").contains("the fewest possible! Enter")
  expect window.game.bests.scores.keys() == [SliceId(7, 1), SliceId(7, 2)]
}
