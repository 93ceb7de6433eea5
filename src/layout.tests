// Whether all of the words fit, and the picture keeps its rows, on screens of each size.
import ./app { App }
import ./eyepiece { Look }
import ./notebook
import ./optics { Mineral }
import ./samples { game_on }
import ./slice_id { SliceId, SliceNumber }
import ./whims { Whim, act, follow_best_way }
import ./window { ScreenColumns, ScreenRows, Window, picture_rows, prose, split_screen }

// A label that has no room ends in an ellipsis, which the game's own words never have.
fn expect_nothing_cut(game: App) {
  var window = Window(game)
  for keys in ["", "n", "n?"] { expect not window.press(keys).contains("…") }
}

test "no words are cut off at 80 by 24, from the first key to the result" (
  mineral: Mineral,
  whims: [Whim; 4],
  full_turns: u8,
  hints: u8,
) {
  set_time_limit(120s)
  var game = game_on([(mineral, 0), (mineral, 0), (:garnet, 0), (:calcite, 9), (:calcite, 11)])
  for _ in 0..Int(full_turns) * optics.full_turn { game.turn(:clockwise) }
  for whim in whims {
    act(edit game, whim)
    expect_nothing_cut(game)
  }

  // A hint is quickest to find from beside the far edge.
  follow_best_way(edit game, moves_left: 1)
  for _ in 0..hints { game.take_hint() }
  expect_nothing_cut(game)
  game.step(:right)
  expect game.crossing.is_across()
  expect_nothing_cut(game)
}

test "at 40 by 24, the gauges, the keys and a hint can be read, and the slice stays put" {
  var window = Window(App.new(SliceId(7, 1)), (40, 24))
  first = window.screen()
  expect prose(first).contains("Underfoot glass z ← _________[_]_________ → x")
  expect prose(first).contains("Next right unknown z ← ·········[▂]········· → x")
  expect first.contains("Slice 1: Garnet gneiss")
    and first.contains("? help")
    and first.contains("q quit")

  hinted = window.press("t")
  expect prose(hinted).contains("Follow the trail, and at its end press x 2 times.")
  expect split_screen(hinted).0 == split_screen(first).0
}

test "at 40 by 24, the result and the notebook can be read to their ends" {
  var window = Window(App.new(SliceId(7, 1)), (40, 24))
  expect window.press("tt") succeeds
  follow_best_way(edit window.game)
  screen = prose(window.screen())
  expect screen.contains("Across in 8 turns, the fewest possible, with 2 hints!")
  expect screen.contains("Enter for the next slice")

  named = Mineral.all.filter(mineral => window.game.notebook.recognizes(mineral))
  seen = window.scroll_through("n")
  expect not named.is_empty() and not seen.any(page => page.contains("…"))
  for mineral in named {
    expect seen.any(page => prose(page).contains(notebook.field_note(mineral)))
  }
}

// Returns the words under the picture. A gauge counts as one, with two characters to a notch.
fn words_below(screen: Str) -> List<Text> {
  split_screen(screen).1.words().filter(word => word != "·").map(word => {
    if word.char_count() != 21 { return "{word}" }
    word.char_list().map(mark => if mark is '[' | ']' { "{mark}" } else { "{mark}{mark}" }).join("")
  })
}

// Returns the rows of the picture, having checked that the screen says all that a wide one does.
pub fn expect_all_said(size: (Int, Int), game: App, look: Look) -> (Int?, Int?) {
  screen = Window(game, size, look).screen()
  expect words_below(screen) == words_below(Window(game, (80, 24), look).screen())
  expect not screen.contains("…")
  expect screen.contains("Slice {game.slice_id.number}: {game.slice_id.rock().title}")
  expect screen.contains("° · turns {game.crossing.turns} · par {game.crossing.par} ")
  picture_rows(screen)
}

test "from 40 by 24 up, the screen says all that a wide one does, and the slice stays put" (
  columns: ScreenColumns,
  rows: ScreenRows,
  look: Look,
  slice_number: SliceNumber,
  mineral: Mineral,
  whims: [Whim; 6],
  full_turns: u8,
) {
  set_time_limit(120s)
  ground = samples.bands([(mineral, 0), (mineral, 0), (:garnet, 0), (:calcite, 9), (:calcite, 11)])
  var game = samples.game_on_ground(ground, SliceId(7, slice_number))
  place = expect_all_said((columns, rows), game, look)
  for _ in 0..Int(full_turns) * optics.full_turn { game.turn(:clockwise) }
  for whim in copy whims[..] + [Whim.ask] {
    act(edit game, whim)
    expect expect_all_said((columns, rows), game, look) == place
  }

  follow_best_way(edit game)
  expect expect_all_said((columns, rows), game, look) == place
}

test "below 80 columns, the title has a row of its own, unless there are fewer than 20 rows" {
  game = App.new(SliceId(7, 1))
  tall = Window(game, (79, 20)).screen()
  expect tall.lines()[0].trim() == "Slice 1: Garnet gneiss" and picture_rows(tall) == (1, 10)
  short = Window(game, (79, 19)).screen()
  expect short.starts_with("╭─ Slice 1: Garnet gneiss ─") and picture_rows(short) == (0, 14)
}

test "a narrow screen has the score, and no scrap of the title" {
  screen = Window(game_on([]), (44, 14)).screen()
  expect screen.contains("stage 0° · turns 0 · par 0") and not screen.contains("Slice")
}
