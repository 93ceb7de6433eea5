// The file that the game is saved in. Several games may share it.
import io
import settings
import ./save { Save }

// How long a save waits for another game's. The screen stands still meanwhile, and after a signal
// the program has only a little longer than this.
const turn_wait = 3s

pub data SaveFile { folder: Path }

pub data DamagedFile { path: Text }

pub DamagedFile is Shown {
  fn text(self) -> LogLine { "{@path} is damaged" }
}

// Returns none if the environment names no place for it.
pub fn locate() -> SaveFile? {
  folder = settings.path("XDG_STATE_HOME/crystals") else settings.path("HOME/.local/state/crystals")
  SaveFile { folder: try folder }
}

pub fn SaveFile.path(self) -> Path { "{@folder}/save" }

fn SaveFile.damaged(self) -> DamagedFile { DamagedFile { path: @path().display() } }

// Returns none if nothing has been saved.
pub fn SaveFile.load(self) -> Save? {
  contents = io.read(@path()) catch io.Error { reason: :missing | :not_folder, .. } { return none }
  save.decode(contents) else fail @damaged()
}

// Adds the game to whatever the file holds by now.
pub fn SaveFile.store(self, game: Save) {
  io.make_folders(@folder)
  io.update(@path(), wait: turn_wait, contents => save.updated(contents, game) else fail @damaged())
}

// Stores the game only if nothing has been saved, and returns whether it did.
pub fn SaveFile.store_if_first(self, game: Save) -> Bool {
  // Looking first needs no turn, and no right to write.
  if @load() is not none { return false }

  var is_first = false
  io.make_folders(@folder)
  io.update(@path(), wait: turn_wait, contents => {
    claim if contents is some(held) { result == held }

    is_first = contents is none
    copy (contents else return save.encode(game))
  })

  is_first
}
