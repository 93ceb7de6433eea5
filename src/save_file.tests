import file_details
import system { FakeDisk, FakeEnv }
import tasks
import ./samples { in_state_folder }

with Fs, Disk, FileInfo, FileControl = FakeDisk.new()

// A game that's this many dashes into a slice of two garnets.
fn save_after_dashes(dashes: Int) -> Save {
  var game = samples.game_on([(:garnet, 0), (:garnet, 0)])
  for _ in 0..dashes { game.dash(:right) }
  game.to_save()
}

test "the file is under XDG_STATE_HOME, or else HOME, or else nowhere"
    with Env = FakeEnv { vars: Map(), arguments: [] } {
  expect locate() is none
  Env.vars["HOME"] = "/home/ada"
  expect locate()?.path().display() == "/home/ada/.local/state/crystals/save"
  Env.vars["XDG_STATE_HOME"] = ""
  expect locate()?.path().display() == "/home/ada/.local/state/crystals/save"
  Env.vars["XDG_STATE_HOME"] = "/state"
  expect locate()?.path().display() == "/state/crystals/save"
}

test "what's stored is loaded, from just one file" {
  file = in_state_folder()
  expect file.load() is none
  file.store(save_after_dashes(1))
  file.store(save_after_dashes(4))
  expect file.load() == save_after_dashes(4) and Fs.files.keys() == ["state/crystals/save"]
}

test "a game with no play never replaces one that saves at the same time, whatever fails" {
  (played, idle) = (save_after_dashes(4), save_after_dashes(0))
  var is_stored = false
  simulate(() => {
    (is_stored, _) = tasks.all(
      () => {
        in_state_folder().store(played) catch _ { return false }
        true
      },
      () => in_state_folder().store_if_first(idle) catch _ { false },
    )
  })

  if is_stored { expect in_state_folder().load() == played }
}

test "a state folder that's a file has nothing saved, and can't be saved in" {
  Fs.files["state"] = []
  expect in_state_folder().load() is none
  expect in_state_folder().store(save_after_dashes(1)) fails io.Error { .. }
}

test "a file that can't be read isn't taken for missing, and isn't replaced" {
  file = in_state_folder()
  file.store(save_after_dashes(1))
  Fs.denied = ["state/crystals/save"]
  expect file.load() fails io.Error { reason: :denied, .. }
  expect file.store(save_after_dashes(4)) fails io.Error { reason: :denied, .. }
  Fs.denied = []
  expect file.load() == save_after_dashes(1)
}

test "a power cut during a save leaves the old one or the new, whole" {
  (file, before, after) = (in_state_folder(), save_after_dashes(1), save_after_dashes(4))
  file.store(before)
  Disk.power_loss_after = each(0..12)
  is_stored = {
    file.store(after)
    true
  } catch _ {
    false
  }

  Disk.restart(each(0..6))
  loaded = file.load()
  expect loaded == after or loaded == before and not is_stored
}

test "games that save at the same time lose nothing that was saved, whatever fails" {
  games = [1, 2, 3].map(seed => samples.crossed_save(seed))
  var were_stored = List<Bool>()
  simulate(() => {
    were_stored = tasks.map(games, game => {
      in_state_folder().store(game) catch _ { return false }
      true
    })
  })

  loaded = in_state_folder().load()
  for at, game in games {
    if not were_stored[at] { continue }
    kept = loaded else panic("a save succeeded")
    expect kept.notebook.specimens.has_all(game.notebook.specimens)
    expect kept.bests.scores.has(game.place.slice_id)
  }
}

fn all_names() -> List<Text> { io.walk("/", _ => true).map(entry => entry.path.display()) }

test "a link to nothing, as the save or its folder, isn't loaded, and nothing is saved through it" {
  is_save = each(true, false)
  folder: Path = if is_save { "state/crystals" } else { "state" }
  name: Literal = if is_save { "save" } else { "crystals" }
  io.make_folders(folder)
  io.save("{folder}/plain", "hello")
  file_details.make_symlink("gone", "{folder}/second")
  target: Path =
    each("gone", "gone/deeper", "/drive/gone", "plain/below", "gone/../plain", "second", "{name}")
  file_details.make_symlink(target, "{folder}/{name}")

  (file, before) = (in_state_folder(), all_names())
  expect file.load() fails _
  expect file.store(save_after_dashes(1)) fails _
  expect file.store_if_first(save_after_dashes(1)) fails _
  expect all_names() == before
}

test "a folder that's a link to an empty one has nothing saved yet" {
  io.make_folders("/drive")
  io.make_folders("state")
  file_details.make_symlink("/drive", "state/crystals")
  expect in_state_folder().load() is none and in_state_folder().store_if_first(save_after_dashes(1))
  expect Fs.files.keys() == ["/drive/save"]
}

test "if the folder is a link, the save may link to a file in it by either of its full paths" {
  file = SaveFile { folder: "/state//crystals" }
  io.make_folders("/drive")
  io.make_folders("/state")
  file_details.make_symlink("/drive", "/state/crystals")
  file.store(save_after_dashes(1))
  io.rename("/drive/save", "/drive/kept")
  target: Path = each("/drive/kept", "/state/crystals/kept", "../drive/kept")
  file_details.make_symlink(target, "/drive/save")
  expect file.load() == save_after_dashes(1)
  file.store(save_after_dashes(4))
  expect file.load() == save_after_dashes(4) and Fs.files.keys() == ["/drive/kept"]
}
