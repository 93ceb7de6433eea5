// A game as it stands, ready to be saved. Both threads save through here, so this alone decides
// whether a game may replace the saved place.
import ./app { App }
import ./save { Save }
import ./save_file { SaveFile }

pub type Snapshot { pub readonly contents: Save, pub readonly plays: Size }

pub type SaveOutcome = stored | left_as_it_was | failed(reason: Text)

pub fn Snapshot.of(game: App) -> Snapshot {
  claim result.plays == game.plays

  Snapshot { contents: game.to_save(), plays: game.plays }
}

pub fn Snapshot.save_to(self, file: SaveFile) -> SaveOutcome {
  // Only play can replace a saved place.
  claim if @plays == 0 { SaveFile.store never called }

  {
    if @plays > 0 {
      file.store(@contents)
      :stored
    } else if file.store_if_first(@contents) {
      :stored
    } else {
      :left_as_it_was
    }
  } catch e {
    :failed("{e}")
  }
}
