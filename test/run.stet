// Plays the built program, PROGRAM, on a terminal of its own, and crosses each kind of rock at par.
import exec
import net
import tasks
import extra/tui
import /src/app { App }
import /src/rock { Rock }
import /src/search
import /src/slice { Move }
import /src/slice_id { SliceId }

const seed = 2027

table key(move: Move) -> Str {
  :step(:left)             => "h"
  :step(:down)             => "j"
  :step(:up)               => "k"
  :step(:right)            => "l"
  :turn(:counterclockwise) => "z"
  :turn(:clockwise)        => "x"
}

fn winning_keys(slice_number: Int) -> Text {
  ground = App.new(SliceId(seed, slice_number)).crossing.ground
  way = search.way_across(ground, slice.start) else panic("there's no way across")
  way.map(move => key(move)).join("")
}

// Plays the program's output on `screen`, which is a terminal emulator, until that shows `text`.
fn wait_for(terminal: net.Conn, edit screen: tui.Pane, text: Str) {
  while not screen.frame(0).text().contains(text) {
    output = tasks.limit_waits(10s, () => terminal.next()) catch _ { none }
    _ = screen.push(output else panic("it didn't show {text}, but {screen.frame(0).text()}"))
  }
}

fn main() {
  program = Env.get("PROGRAM") else panic("PROGRAM isn't set")
  options = exec.Start {
    input: :terminal,
    output: :terminal,
    rows: 24,
    columns: 80,
    input_permit: exec.any_input(),
  }

  :started(child) =
    exec.start("{program} --no-save --seed {seed}", options) else panic("it didn't start")
  terminal = Exec.stream(child, :input) else panic("it has no terminal")
  var screen = tui.Pane.new(80, 24, 0)
  for index, kind in Rock.all {
    wait_for(terminal, edit screen, "Slice {index + 1}: {kind.title}")
    terminal.add(winning_keys(index + 1).bytes)
    wait_for(terminal, edit screen, "the fewest possible!")
    terminal.add("\r".bytes)
  }

  wait_for(terminal, edit screen, "Slice 7: Garnet gneiss")
  terminal.add("q".bytes)

  // Read to the end, since it can't end while the terminal's buffer is full.
  while tasks.limit_waits(10s, () => terminal.next()) is not none {}
  if not exec.wait_for_end(child) is :exited(0) { panic("it didn't end cleanly") }
}
