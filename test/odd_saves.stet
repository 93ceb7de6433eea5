// Starts the built program with links and other things in the save's place. Only there does a pipe
// block, or a link that leaves the folder meet the program's limits.
import file_details
import io
import system
import /src/app { App }
import /src/slice_id { SliceId }
import ./player { Player, saved_game }

const leads_out = "is a link that leads out of its folder"
const leads_nowhere = "is a link to nothing"
const is_no_file = "isn't an ordinary file"

// Leaves nothing in the save's place, and one of everything that a link there could lead to. Each
// file is a game of one turn.
fn furnish() {
  var game = App.new(SliceId(7, 1))
  game.turn(:clockwise)
  io.remove_tree("state")
  saved_game().store(game.to_save())
  io.rename(saved_game().path(), "state/crystals/inside")
  io.make_folders("state/crystals/folder")
  io.make_folders("state/crystals2")
  copies: [Path; 3] = ["state/outside", "state/crystals2/inside", "state/crystals/folder/inside"]
  for path in copies { io.copy_file("state/crystals/inside", path) }
  file_details.make_pipe("state/crystals/pipe", 0o600)
  file_details.make_symlink("inside", "state/crystals/to_inside")
  file_details.make_symlink("../outside", "state/crystals/to_outside")
  file_details.make_symlink("..", "state/crystals/to_state")
}

fn link_save_to(target: Str) {
  file_details.make_symlink(system.any_path(target), saved_game().path())
}

// Returns what's in the state folder, in enough detail to show any change.
fn contents() -> List<(Text, io.Stat)> {
  io.walk("state", _ => true).map(entry => (entry.path.display(), entry.stat))
}

fn expect_refusal(words: Str) {
  before = contents()
  output = Player.start(none).refusal() else panic("it didn't exit with 1 and say {words}")
  [line] = output.lines() else panic("it didn't print just one line: {output}")
  for part in ["state/crystals/save", words, "--no-save"] {
    if not line.contains(part) { panic("it didn't say {part}: {line}") }
  }

  if line.contains("\x1b") { panic("it took the screen") }
  if contents() != before { panic("it changed something") }
}

fn expect_carries_on() {
  var game = Player.start(none)
  game.wait_for("stage 5° · turns 1 ")
  game.press("x")
  game.quit()
  if saved_game().load()?.place.turns != 2 { panic("it didn't save") }
  if io.stat_no_follow(saved_game().path())?.kind != :link { panic("it replaced the link") }
}

fn check_links() {
  state = "{io.real_path(".")}/state"
  refusals: List<(Str, List<Text>)> = [
    (leads_out, ["../outside", "{state}/outside", "to_outside", "to_state/outside"]),
    (leads_out, ["../crystals2/inside", "{state}/crystals2/inside", "folder/inside"]),
    (leads_out, ["to_state/../inside", "/dev/null", "{state}/gone"]),
    (leads_nowhere, ["gone", "{state}/crystals/gone", "save"]),
    (is_no_file, ["pipe", "folder"]),
  ]

  for (words, targets) in refusals {
    for target in targets {
      furnish()
      link_save_to(target)
      expect_refusal(words)
    }
  }

  for target in [
    "inside",
    "./inside",
    "../crystals/inside",
    "{state}/crystals//inside",
    "to_inside",
  ] {
    furnish()
    link_save_to(target)
    expect_carries_on()
  }
}

fn check_other_kinds() {
  furnish()
  io.rename("state/crystals/pipe", saved_game().path())
  expect_refusal(is_no_file)

  furnish()
  io.rename("state/crystals/folder", saved_game().path())
  expect_refusal(is_no_file)
}

// Saving has to be as careful as starting.
fn check_change_in_play() {
  for (target, words) in [
    ("../outside", leads_out),
    ("gone", leads_nowhere),
    ("pipe", is_no_file),
  ] {
    furnish()
    var game = Player.start(7)
    game.wait_for("Slice 1")
    link_save_to(target)
    before = contents()
    game.press("xq")
    output = game.refusal() else panic("it didn't exit with 1")
    [_, line] =
      player.goodbye_in(output).lines() else panic("it didn't print just the options and one line")
    if not line.contains(words) or contents() != before { panic("it didn't refuse to save") }
  }
}

fn main() {
  check_links()
  check_other_kinds()
  check_change_in_play()
}
