// The help, the notebook and the bests, and how a page opens, scrolls and closes.
import ./bests { Bests }
import ./samples { game_on }
import ./slice
import ./window { Window, olivine_window, page_lines, prose, split_screen }

// Every mineral is named but calcite, which is sketched.
fn game_with_full_notebook() -> App {
  var game = game_on(Mineral.all.flat_map(mineral => [(mineral, 0), (mineral, 0)]))
  for _ in 0..17 { game.dash(:right) }
  expect game.notebook.recognized_count() == 8
  game
}

test "the help fits the screen, and three keys close it" {
  screen = olivine_window().press("?")
  expect screen.contains("You're a mote") and screen.contains("escape close")
  expect olivine_window().press("?{each("?", "q", "\x1b")}") == olivine_window().screen()
}

test "at 80 by 24, the help needs no scrolling, however many colors there are" {
  expect Window(game_on([]), (80, 24), each(Look.all)).scroll_through("?").size == 1
}

test "the help says that the pieces of a crystal count as one" {
  expect prose(olivine_window().press("?")).contains("pieces of a crystal count as one")
}

test "the help names b, and so do the keys once the mote is across" {
  expect prose(olivine_window().press("?")).contains("b list your best crossings")
  expect Window(game_on([]), each((80, 24), (40, 24))).press("L").contains("b bests · r restart")
}

test "the help names u, and so do the keys under the slice, with all the others" {
  var window = Window(App.new(SliceId(7, 1)), each((80, 24), (40, 24)))
  below = split_screen(window.screen()).1
  expect below.contains("arrows go · z x turn · u undo · t hint")
  expect below.contains("n notes · r restart · ? help · q quit")
  words = prose(window.read_page("?").join(" "))
  expect words.contains("u take back your last turn, and any steps since")
}

test "the notebook has a sketch after one dark grain, and a name after two" {
  var window = Window(game_on([(:olivine, 0), (:olivine, 1)]))
  expect window.press("l").contains("You sketch this dark grain")
  sketch = window.press("n")
  expect sketch.contains("0 of 9")
    and sketch.contains("A sketch")
    and not sketch.contains("olivine")
  expect window.press("nllx").contains("You recognize olivine!")
  page = window.press("n")
  expect page.contains("1 of 9") and page.contains("olivine, safe for 10° on each side of dark")
  expect page.count("Not yet found") == 8
}

test "every note fits the page" {
  mineral = each(Mineral.all)
  var window = Window(game_on([(mineral, 0), (mineral, 0)]))
  expect window.press("llln").contains(notebook.field_note(mineral))
}

test "the notebook says how far each mineral is safe" {
  (mineral, degrees) = each((Mineral.quartz, 15), (:biotite, 10), (:muscovite, 5))
  var window = Window(game_on([(mineral, 0), (mineral, 0)]))
  page = window.press("llln")
  expect page.contains("{mineral}, safe for {degrees}° on each side of dark")
  expect page.count("Not yet found") == 8
}

test "the notebook outlasts a restart and the next slice" {
  var window = Window(game_on([(:garnet, 0), (:garnet, 0)]))
  expect window.press("lllrn").contains("garnet, always safe")
  expect window.press("n{"l".repeat(77)}\rn").contains("garnet, always safe")
  expect window.game.slice_id.number == 2
}

test "the mote stays put while the notebook is open" {
  expect olivine_window().press("nxl\x1b") == olivine_window().screen()
}

test "b opens and closes the bests, which say so if there are none" {
  expect olivine_window().press("b").contains("No bests yet")
  expect olivine_window().press("bxl{each("b", "q", "\x1b")}") == olivine_window().screen()
}

test "the bests have the present seed first, then rising seeds and slices, and can all be read" {
  set_time_limit(120s)
  var kept = Bests.new()
  for (seed, number) in [(10, 2), (7, 10), (Int.min_value(), 4_000_000_000), (9, 1), (7, 2)] {
    kept.record(SliceId(seed, number), Score { par: 14, turns: 15, hints: 1 })
  }

  for number in reverse 1..=12 {
    kept.record(SliceId(11, number), Score { par: 8, turns: 8, hints: 0 })
  }

  game = App.new(SliceId(7, 1), bests: kept)
  expected = [
    "Seed 7, slice 2: Granite par 14 · 15 turns, 1 hint",
    "Seed 7, slice 10: Mica schist par 14 · 15 turns, 1 hint",
    "Seed -9223372036854775808, slice 4000000000: Mica schist par 14 · 15 turns, 1 hint",
    "Seed 9, slice 1: Garnet gneiss par 14 · 15 turns, 1 hint",
    "Seed 10, slice 2: Granite par 14 · 15 turns, 1 hint",
    "Seed 11, slice 1: Garnet gneiss par 8 · 8 turns, 0 hints",
  ].join(" ")
  for size in [(40, 24), (80, 24), (80, 60)] {
    words = prose(Window(game, size).read_page("b").join(" "))
    expect words.starts_with(expected) and words.count("Seed") == 17
    expect words.ends_with("Seed 11, slice 12: Skarn marble par 8 · 8 turns, 0 hints escape close")
  }

  expect Window(game, (40, 24))
    .scroll_through("b\x1b[B\x1b[B\x1b[B\x1b[A")[0]
    .lines()[1]
    .contains("slice 10")
}

test "the help and the notebook scroll a line at a time by the arrows, j and k" {
  (key, (down, up)) = (each("?", "n"), each(("j", "k"), ("\x1b[B", "\x1b[A")))
  game = game_with_full_notebook()
  all = Window(game, (40, 24)).read_page(key)
  var window = Window(game, (40, 24))
  top = page_lines(window.press(key))
  expect page_lines(window.press("{up}{down}{up}")) == top
  expect page_lines(window.press(down))[0] == top[1]
  expect page_lines(window.press("{down}{up}"))[0] == top[1]

  bottom = page_lines(window.press(down.repeat(40)))
  expect bottom == all.last_items(top.size) and all.size > top.size
  expect window.game.crossing.pose == game.crossing.pose
}

test "J and K scroll a page, and the mote stays put" {
  var window = Window(game_on([(:olivine, 3)]), (40, 24))
  top = page_lines(window.press("?"))
  expect page_lines(window.press("JJK"))[0] == top[1]
  expect window.game.crossing.pose == slice.start
}

test "from 40 by 24 up, a page says all that a wide one does, and scrolling reaches every line" {
  set_time_limit(120s)
  (columns, key, look) = (each(40, 41, 57, 79, 80), each("n", "?"), each(Look.all))
  game = game_with_full_notebook()
  wide = page_lines(Window(game, (80, 60), look).scroll_through(key)[0])
  tall = page_lines(Window(game, (columns, 60), look).scroll_through(key)[0])
  expect prose(tall.join(" ")) == prose(wide.join(" ")) and wide.size >= 18

  // The scrollbar takes a column, so a page that scrolls may wrap at other words.
  short = Window(game, (columns, 24), look).read_page(key)
  expect prose(short.join(" ")) == prose(wide.join(" "))
  reached = Window(game, (columns, 24), look).scroll_through(key).flat_map(page => page_lines(page))
  expect short.all(line => reached.has(line) and not line.contains("…"))
}
