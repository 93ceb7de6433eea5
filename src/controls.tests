// What each key does on the slice.
import ./samples { game_on }
import ./save { Save }
import ./slice { Spot }
import ./slice_id { SliceId }
import ./window { Window, olivine_window }

test "arrows and letters walk, and z and x turn" {
  var window = olivine_window()
  expect window.press("xxz\x1b[Clllh\x1b[Akk\x1b[B\x1b[Dj").contains("stage 5° · turns 3")
  expect window.game.crossing.pose.spot == Spot { x: 2, y: 17 }
}

test "Shift dashes onto the next grain, or up to it if it's bright" {
  var window = Window(game_on([(:olivine, 0), (:olivine, 1), (:olivine, 4)]))
  expect window.press("L\x1b[1;2C") succeeds
  expect window.game.crossing.pose.spot.x == 3
  expect window.press("L").contains("Too bright") and window.game.crossing.pose.spot.x == 4
  expect window.press("K").contains("That's the edge") and window.game.crossing.pose.spot.y == 0
  expect window.press("XXXZLLL").contains("Across in 4 turns")
}

test "a dash goes in each direction, by a letter or an arrow" {
  (letter, arrow, x, y) =
    each(("H", "D", 0, 18), ("J", "B", 5, 35), ("K", "A", 5, 0), ("L", "C", 77, 18))
  var window = Window(game_on([]))
  expect window.press("lllll{each(letter, "\x1b[1;2{arrow}")}") succeeds
  expect window.game.crossing.pose.spot == Spot { x, y }
}

test "r starts the slice again" {
  expect olivine_window().press(each("xlr", "xlktr")) == olivine_window().screen()
}

test "Enter brings the next slice, but only after a crossing" {
  expect olivine_window().press("\r").contains("Slice 1:")
  var window = Window(game_on([]))
  expect window.press("{"l".repeat(77)}\r").contains("Slice 2: Granite")
  expect window.game.crossing.ground == App.new(SliceId(7, 2)).crossing.ground
}

test "U, T, N, B, R and Q work with Shift or Caps Lock" {
  var window = olivine_window()
  screen = window.press("XXU")
  expect screen.contains("stage 5° · turns 1 ·") and screen.contains("You take back a turn.")
  expect window.press("T").contains("the trail")
  expect window.press("N").contains("Notebook") and not window.press("N").contains("Notebook")
  expect window.press("B").contains("Best crossings")
  expect not window.press("Q").contains("Best crossings")
  expect window.press("R").contains("stage 0° · turns 0")
  expect not window.session.has_quit()
  _ = window.press("Q")
  expect window.session.has_quit()
}

// Returns the screen, the game and whether it has quit.
fn outcome_of(game: App, keys: Str) -> (Text, Save, Bool) {
  var window = Window(game, (40, 24))
  screen = window.press(keys)
  (screen, window.game.to_save(), window.session.has_quit())
}

test "every capital does just what its small letter does, apart from a dash on the slice" {
  set_time_limit(120s)
  var game = game_on([(:olivine, 3)])
  game.turn(:clockwise)

  // A page starts a line down, so that it can scroll either way.
  before = each("", "?j", "nj", "bj", "LLL")
  for letter in "abcdefghijklmnopqrstuvwxyz".chars {
    if before == "" and letter is 'h' | 'j' | 'k' | 'l' { continue }
    small = "{letter}"
    expect outcome_of(game, "{before}{small.upper_ascii()}") == outcome_of(game, "{before}{small}")
  }
}

test "any keys can be pressed on a screen of any size" (columns: u8, rows: u8, choices: [u8; 6]) {
  var window = Window(game_on([(:olivine, 3)]), (Int(columns), rows % 80))
  expect window.screen() succeeds
  for choice in choices {
    events = window.session.active_events()
    window.session.send_event(events[choice % events.size])
    expect window.screen() succeeds
  }
}
