// The file that the game is saved in. Several games may share it.
import file_details
import io
import settings
import system { FileKind }
import ./save { Save }

// How long a save waits while another game has the file locked. The screen stands still meanwhile,
// and after a signal the program has only a little longer than this.
const lock_wait = 3s

// Linux gives up on a chain of links after this many.
const max_links = 40

pub data SaveFile { folder: Path }

pub table Problem | words: LogLine {
  damaged         | "is damaged"
  link_to_nothing | "is a link to nothing"
  link_out        | "is a link that leads out of its folder"
  not_a_file      | "isn't an ordinary file"
}

// What's in the save's place, if it isn't refused.
type Found = nothing | file

pub data Unreadable { path: Text, problem: Problem }

pub Unreadable is Shown {
  fn text(self) -> LogLine { "{@path} {@problem.words}" }
}

// Returns none if the environment names no place for it.
pub fn locate() -> SaveFile? {
  folder = settings.path("XDG_STATE_HOME/crystals") else settings.path("HOME/.local/state/crystals")
  SaveFile { folder: try folder }
}

pub fn SaveFile.path(self) -> Path { "{@folder}/save" }

fn unreadable(path: Path, problem: Problem) -> Unreadable {
  Unreadable { path: path.display(), problem }
}

// Returns what has this name, without following a link there.
fn kind_at(path: Path) -> FileKind? {
  io.stat_no_follow(path)?.kind catch io.Error { reason: :not_folder, .. } { none }
}

fn names_in(path: Str) -> List<Text> {
  path.split('/').filter(name => name != "" and name != ".").map(name => "{name}")
}

// Returns the name in the folder that this link there points to, or none if it points elsewhere.
// That goes by its text, since the program's limits print advice if it follows one that leads out.
fn SaveFile.linked_name(self, link: Path) -> Text? {
  target = system.decode_file_name(file_details.link_target(link))
  real_folder = names_in(io.real_path(@folder))
  var reached = if target.starts_with("/") { List<Text>() } else { copy real_folder }
  for name in names_in(target) {
    // Any other name may itself be a link, so there's no telling what's above it.
    is_real = reached == real_folder.first_items(reached.size)
    if name == ".." and is_real { _ = reached.pop() } else { reached.push(name) }
  }

  name = try reached.pop()
  if reached == real_folder or reached == names_in(@folder.display()) { name } else { none }
}

// Call this before any read or write. It refuses all but an ordinary file, or a link to one in the
// same folder, since a pipe would block and a link to nothing would pass for a first game.
fn SaveFile.find_or_refuse(self) -> Found {
  if kind_at(@folder) == :link and io.stat(@folder) is none {
    fail unreadable(@folder, :link_to_nothing)
  }

  var path = @path()
  for links in 0..=max_links {
    match kind_at(path) {
      none => if links == 0 { return :nothing } else { break }
      some(:file) => return :file
      some(:link) => {
        name = @linked_name(path) else fail unreadable(@path(), :link_out)
        path = "{@folder}/{name}"
      }
      else => fail unreadable(@path(), :not_a_file)
    }
  }

  fail unreadable(@path(), :link_to_nothing)
}

// Returns none if nothing has been saved.
pub fn SaveFile.load(self) -> Save? {
  if @find_or_refuse() == :nothing { return none }
  save.decode(io.read(@path())) else fail unreadable(@path(), :damaged)
}

// Adds the game to whatever the file holds by now.
pub fn SaveFile.store(self, game: Save) {
  if @find_or_refuse() == :nothing { io.make_folders(@folder) }
  io.update(@path(), wait: lock_wait, contents => {
    save.updated(contents, game) else fail unreadable(@path(), :damaged)
  })
}

// Stores the game only if nothing has been saved, and returns whether it did.
pub fn SaveFile.store_if_first(self, game: Save) -> Bool {
  // Looking first needs no wait for another game, and no right to write.
  if @load() is not none { return false }

  var is_first = false
  io.make_folders(@folder)
  io.update(@path(), wait: lock_wait, contents => {
    claim if contents is some(held) { result == held }

    is_first = contents is none
    copy (contents else return save.encode(game))
  })

  is_first
}
