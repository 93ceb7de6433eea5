// Plays the built program, PROGRAM, on a terminal of its own, for the scripts beside this file.
import exec
import net
import tasks
import unix
import extra/tui
import /src/save_file { SaveFile }

// A script starts in an empty folder. The game saves there, and never touches its user's own file.
pub fn saved_game() -> SaveFile { SaveFile { folder: "state/crystals" } }

// `screen` is a terminal emulator.
pub type Player { child: exec.Child, terminal: net.Conn, screen: tui.Pane }

// With no seed, it carries on from the saved place.
pub fn Player.start(seed: Int?) -> Player {
  program = Env.get("PROGRAM") else panic("PROGRAM isn't set")
  number = seed else return Player.launch("{program}")
  Player.launch("{program} --seed {number}")
}

// The line has to end by `exec "$PROGRAM"`, or the shell would get the game's signals.
pub fn Player.start_by_shell(line: Text) -> Player {
  Player.launch(exec.any_command(["sh", "-c", line]))
}

fn Player.launch(command: exec.Command) -> Player {
  options = exec.Start {
    input: :terminal,
    output: :terminal,
    error: :terminal,
    rows: 24,
    columns: 80,
    settings: [exec.EnvVar { name: "XDG_STATE_HOME", value: "state" }],
    input_permit: exec.any_input(),
  }

  :started(child) = exec.start(command, options) else panic("it didn't start")
  terminal = (Exec.stream(child, :input) else panic("it has no terminal")).into_owner()
  Player { child, terminal, screen: tui.Pane.new(80, 24, 0) }
}

pub fn Player.press(self, keys: Str) { @terminal.add(keys.bytes) }

pub fn Player.signal(self, kind: unix.SignalKind) {
  if Exec.signal(@child, kind, false) is not :done { panic("it couldn't be signaled") }
}

// Stops the output by the terminal's flow control.
pub fn Player.stop_output(self) {
  :ok(found) = Exec.modes(@terminal) else panic("it has no modes")
  var modes = copy found
  modes.set([:ixon], true)
  if Exec.set_modes(@terminal, modes) is not :done { panic("its modes can't be set") }
  @press("\x13")
}

pub fn Player.resume_output(self) { @press("\x11") }

// Plays the program's output on the screen, until that shows `text`.
pub fn Player.wait_for(edit self, text: Str) {
  while not @screen.frame(0).text().contains(text) {
    output = tasks.limit_waits(10s, () => @terminal.next()) catch _ { none }
    _ = @screen.push(output else panic("it didn't show {text}, but {@screen.frame(0).text()}"))
  }
}

// The program can't end while the terminal's buffer is full.
fn Player.read_to_end(self) -> Text {
  var output = List<u8>()
  while tasks.limit_waits(10s, () => @terminal.next()) is some(more) { output.extend(more) }
  output.utf8_lossy()
}

// Returns what the program printed once it had left its full screen.
pub fn goodbye_in(output: Str) -> Str {
  output.cut_text("\x1b[?1049l").1 else panic("it didn't leave the screen")
}

// Returns all that the program printed, if it exits with 1 and is never silent for a second.
pub fn Player.refusal(take self) -> Text? {
  var output = List<u8>()
  loop {
    more = tasks.limit_waits(1s, () => @terminal.next()) catch _ { return none }
    output.extend(more else break)
  }

  if exec.wait_for_end(@child) is :exited(1) { output.utf8_lossy() } else { none }
}

// Returns the rest of what the program printed, if it exits by this signal.
pub fn Player.ends_by(take self, kind: unix.SignalKind) -> Text? {
  output = @read_to_end()
  :killed(number) = exec.wait_for_end(@child) else return none
  if number == kind.number { output } else { none }
}

pub fn Player.quit(take self) {
  @press("q")
  _ = @read_to_end()
  if not exec.wait_for_end(@child) is :exited(0) { panic("it didn't end cleanly") }
}

pub fn Player.close_terminal(take self) {
  Player { child, terminal, .. } = take self
  _ = take terminal
  _ = exec.wait_for_end(child)
}
