// What each key does.
import extra/term_ui as ui
import extra/tui { Key }
import ./app { App, Page }
import ./slice { Direction }

const walking_keys: [(Direction, Key, Char, Char); 4] = [
  (:left, :left, 'h', 'H'),
  (:down, :down, 'j', 'J'),
  (:up, :up, 'k', 'K'),
  (:right, :right, 'l', 'L'),
]

// The key that opens a page also closes it.
table key_for(page: Page) -> Char {
  :notebook => 'n'
  :bests    => 'b'
  :help     => '?'
}

// Shift may still be held from a dash, or Caps Lock may be on, so a capital counts too.
fn is_typed(letter: Char) -> Bool {
  ui.is_pressed(:char(letter)) or ui.is_pressed(:char(letter.upper_ascii()))
}

// While a page is open, none of these keys count.
pub fn handle_slice_keys(edit game: App) {
  for (direction, arrow, letter, capital) in walking_keys {
    if ui.is_pressed(arrow) or ui.is_pressed(:char(letter)) { game.step(direction) }
    if ui.is_pressed(arrow, mods: :shift) or ui.is_pressed(:char(capital)) { game.dash(direction) }
  }

  if is_typed('z') { game.turn(:counterclockwise) }
  if is_typed('x') { game.turn(:clockwise) }
  if is_typed('u') { game.take_back() }
  if ui.is_pressed(:enter) { game.next_slice() }
  for page in Page.all {
    if is_typed(key_for(page)) { game.open(page) }
  }

  if is_typed('t') { game.take_hint() }
  if is_typed('r') { game.restart() }
  if is_typed('q') { ui.quit() }
}

// Call this inside the page's dialog. `scroller` names the part of it that scrolls.
pub fn handle_page_keys(edit game: App, page: Page, scroller: Str) {
  if is_typed('j') { ui.scroll_by(scroller, 1) }
  if is_typed('k') { ui.scroll_by(scroller, -1) }
  if ui.is_pressed(:escape, help: "close") or is_typed(key_for(page)) or is_typed('q') {
    game.close_page()
  }
}
