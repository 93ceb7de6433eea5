// Sends the built program a signal when it has nothing to save, or has been told to ignore it.
import io
import tasks
import unix { SignalKind }
import ./player { Player, saved_game }

// Starts the game in full color. `prelude` is for the shell to run first.
fn start(options: Str, prelude: Str = "") -> Player {
  colors = "TERM=xterm-256color COLORTERM=truecolor"
  var game = Player.start_by_shell("{prelude}{colors} exec \"$PROGRAM\" {options}")
  game.wait_for("Slice")
  game
}

// Leaves just a game of one turn saved, and returns the file's bytes.
fn save_one_turn() -> List<u8> {
  io.remove_tree("state")
  game = start("--seed 7")
  game.press("x")
  game.quit()
  io.read(saved_game().path())
}

// Waits for the game to exit by this signal, and returns the lines that it prints on leaving.
fn goodbye_at(take game: Player, signal: SignalKind) -> List<Text> {
  output = game.ends_by(signal) else panic("it didn't exit by {signal}")
  player.goodbye_in(output).lines().map(line => "{line}")
}

// The first thread usually ends the game before the second can save. Here it's stuck on drawing the
// mote's next blink, so whatever the second would save reaches the file.
fn signal_while_stalled(game: Player, signal: SignalKind) {
  game.stop_output()
  _ = tasks.sleep(1s)
  game.signal(signal)
  _ = tasks.sleep(1s)
  game.resume_output()
}

fn expect_file_holds(before: [u8]) {
  if io.read(saved_game().path()) != before { panic("the file changed") }
}

fn check_no_play(signal: SignalKind, is_stalled: Bool) {
  before = save_one_turn()
  game = start("--seed 6")
  if is_stalled { signal_while_stalled(game, signal) } else { game.signal(signal) }
  goodbye = goodbye_at(game, signal)
  expect_file_holds(before)
  words =
    "You didn't play, so your saved game is as it was. To carry on, run crystals with no options."
  if goodbye.last() != words { panic("it said {goodbye}") }
}

fn check_no_save() {
  before = save_one_turn()
  var game = start("--no-save --seed 6 --slice 2")
  game.press("xxxxxll")
  game.wait_for("You sketch this dark grain")
  game.signal(:term)
  goodbye = goodbye_at(game, :term)
  expect_file_holds(before)
  if goodbye != ["To play this slice again: crystals --seed 6 --slice 2"] {
    panic("it said {goodbye}")
  }
}

// nohup itself would take the output away from the terminal.
fn check_ignored_hangup() {
  _ = save_one_turn()
  var game = start("", prelude: "trap '' HUP; ")
  game.press("x")
  game.wait_for("stage 10° · turns 2 ")
  game.signal(:hup)
  game.press("x")
  game.wait_for("stage 15° · turns 3 ")
  game.quit()

  var next = start("")
  next.wait_for("stage 15° · turns 3 ")
  next.quit()
}

fn main() {
  for signal in [SignalKind.term, :usr1] {
    for is_stalled in [false, true] { check_no_play(signal, is_stalled) }
  }

  check_no_save()
  check_ignored_hangup()
}
