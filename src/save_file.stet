// The file that the game is saved in. Several games may share it.
import io
import settings
import system { FileKind }
import ./save { Save }

// How long a save waits for another game's. The screen stands still meanwhile, and after a signal
// the program has only a little longer than this.
const turn_wait = 3s

pub data SaveFile { folder: Path }

pub table Problem | words: LogLine {
  damaged         | "is damaged"
  link_to_nothing | "is a link to nothing"
}

pub data Unreadable { path: Text, problem: Problem }

pub Unreadable is Shown {
  fn text(self) -> LogLine { "{@path} {@problem.words}" }
}

// Returns none if the environment names no place for it.
pub fn locate() -> SaveFile? {
  folder = settings.path("XDG_STATE_HOME/crystals") else settings.path("HOME/.local/state/crystals")
  SaveFile { folder: try folder }
}

pub fn SaveFile.path(self) -> Path { "{@folder}/save" }

fn unreadable(path: Path, problem: Problem) -> Unreadable {
  Unreadable { path: path.display(), problem }
}

// Returns what has this name, without following a link there.
fn kind_at(path: Path) -> FileKind? {
  io.stat_no_follow(path)?.kind catch io.Error { reason: :not_folder, .. } { none }
}

// Returns false if nothing has been saved, and fails if something is in the way of knowing.
fn SaveFile.is_there(self) -> Bool {
  for path in [@folder, @path()] {
    if kind_at(path) == :link and io.stat(path) is none { fail unreadable(path, :link_to_nothing) }
  }

  kind_at(@path()) is not none
}

// Returns none if nothing has been saved.
pub fn SaveFile.load(self) -> Save? {
  if not @is_there() { return none }
  save.decode(io.read(@path())) else fail unreadable(@path(), :damaged)
}

// Adds the game to whatever the file holds by now.
pub fn SaveFile.store(self, game: Save) {
  if not @is_there() { io.make_folders(@folder) }
  io.update(@path(), wait: turn_wait, contents => {
    save.updated(contents, game) else fail unreadable(@path(), :damaged)
  })
}

// Stores the game only if nothing has been saved, and returns whether it did.
pub fn SaveFile.store_if_first(self, game: Save) -> Bool {
  // Looking first needs no turn, and no right to write.
  if @load() is not none { return false }

  var is_first = false
  io.make_folders(@folder)
  io.update(@path(), wait: turn_wait, contents => {
    claim if contents is some(held) { result == held }

    is_first = contents is none
    copy (contents else return save.encode(game))
  })

  is_first
}
