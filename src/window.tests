// Plays a game with no terminal: a test presses keys in a Window, and reads the screen as text.
import extra/term_ui as ui
import extra/tui { Frame }
import ./app { App }
import ./eyepiece { Look }
import ./samples
import ./view

// `session` has the window's size, its clock and how far a page has been scrolled.
pub data Window { game: App, look: Look, is_unsaved: Bool, session: ui.Session }

// Sizes from which the game promises that no words are cut off.
pub type ScreenColumns = Int where 40 <= it <= 90
pub type ScreenRows = Int where 24 <= it <= 40

pub fn Window.new(
  take game: App,
  size: (Int, Int) = (80, 24),
  look: Look = :shaded,
  is_unsaved: Bool = false,
) -> Window {
  Window { game, look, is_unsaved, session: ui.Session.new(size) }
}

pub fn Window.frame(edit self) -> Frame {
  @session.render((edit provider) => with ui.View = edit provider {
    view.show(edit @game, @look, @is_unsaved)
  })
}

pub fn Window.screen(edit self) -> Text { @frame().text() }

// Returns the screen after these keys.
pub fn Window.press(edit self, keys: Str) -> Text {
  @session.send_keys(keys)
  @screen()
}

// Its slice has one olivine, which is dim from 5° to 25°.
pub fn olivine_window() -> Window { Window(samples.game_on([(:olivine, 3)])) }

// Joins up lines that were wrapped, leaving out a page's border, scrollbar and swatches.
pub fn prose(screen: Str) -> Text {
  screen.replace("┃", " ").words().filter(word => word is not "│" | "██████").join(" ")
}

// Returns the screen down to the picture's lower border, and the rest.
pub fn split_screen(screen: Str) -> (Str, Str) {
  (above, some(below)) = screen.cut_text("╯") else panic("the picture has no lower border")
  (above, below)
}

// Returns the rows of the picture's upper and lower borders.
pub fn picture_rows(screen: Str) -> (Int?, Int?) {
  lines = screen.lines()
  (lines.find_where(line => line.contains("╭")), lines.find_where(line => line.contains("╰")))
}

// Returns the lines inside an open page's border.
pub fn page_lines(screen: Str) -> List<Text> {
  inside = screen.lines()
    .map(line => line.trim())
    .filter(line => { line.starts_with("│") and line.ends_with("│") })

  inside.map(line => prose(line))
}

const page_down = "\x1b[6~"

// Returns the screens that a player sees by opening a page and scrolling to its end.
pub fn Window.scroll_through(edit self, key: Str) -> List<Text> {
  var seen = List<Text>(), screen = @press(key)
  while not seen.has(screen) {
    seen.push(screen)
    screen = @press(page_down)
  }

  seen
}

// Returns each line of a page in order, by opening it and scrolling to its end with j.
pub fn Window.read_page(edit self, key: Str) -> List<Text> {
  var shown = page_lines(@press(key)), lines = shown
  loop {
    next = page_lines(@press("j"))
    if next == shown { return lines }

    // The last row has the keys, and stays put.
    lines.insert(lines.size - 1, next[next.size - 2])
    shown = next
  }
}
