// Starts the built program with links and other things in the save's place. Only there does a pipe
// block, or a link that leaves the folder meet the program's limits.
import file_details
import io
import /src/app { App }
import /src/slice_id { SliceId }
import ./player { Player, saved_game }

const leads_out = "is a link that leads out of its folder"

// Leaves a game of one turn in this file, and nothing in the save's place.
fn begin_with(kept_at: Path) {
  var game = App.new(SliceId(7, 1))
  game.turn(:clockwise)
  io.remove_tree("state")
  saved_game().store(game.to_save())
  io.rename(saved_game().path(), kept_at)
}

fn link_save_to(target: Path) { file_details.make_symlink(target, saved_game().path()) }

// Returns what's in the state folder, in enough detail to show any change.
fn contents() -> List<(Text, io.Stat)> {
  io.walk("state", _ => true).map(entry => (entry.path.display(), entry.stat))
}

fn expect_refusal(words: Str) {
  before = contents()
  output = Player.start(none).refusal() else panic("it didn't exit with 1 and say {words}")
  [line] = output.lines() else panic("it didn't print just one line: {output}")
  for part in ["state/crystals/save", words, "--no-save"] {
    if not line.contains(part) { panic("it didn't say {part}: {line}") }
  }

  if line.contains("\x1b") { panic("it took the screen") }
  if contents() != before { panic("it changed something") }
}

fn expect_carries_on() {
  var game = Player.start(none)
  game.wait_for("stage 5° · turns 1 ")
  game.press("x")
  game.quit()
  if saved_game().load()?.place.turns != 2 { panic("it didn't save") }
  if io.stat_no_follow(saved_game().path())?.kind != :link { panic("it replaced the link") }
}

fn main() {
  begin_with("state/moved")
  link_save_to("../moved")
  expect_refusal(leads_out)

  begin_with("state/moved")
  link_save_to("gone")
  expect_refusal("is a link to nothing")

  begin_with("state/moved")
  file_details.make_pipe(saved_game().path(), 0o600)
  expect_refusal("isn't an ordinary file")

  begin_with("state/crystals/moved")
  link_save_to("moved")
  expect_carries_on()
}
