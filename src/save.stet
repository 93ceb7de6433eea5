// What the game remembers from one sitting to the next, and how that's written.
import bytes { Bytes }
import crc
import ./bests { Bests, are_no_worse }
import ./notebook { Notebook }
import ./slice { Move, Pose }
import ./slice_id { SliceId }

// `moves` led to the pose, and can be taken back. A file from before there was a `u` has none.
pub data Place { slice_id: SliceId, pose: Pose, turns: Size, hints: Size, moves: List<Move> = [] }

pub data Save { place: Place, notebook: Notebook, bests: Bests }

pub Save is Bytes { is_saved = true }

const checksum_size = 4

// A checksum comes first, since a changed byte could otherwise read as a best that nobody made.
pub fn encode(saved: Save) -> List<u8> {
  claim if decode(result) returns reread { reread == saved }

  body = bytes.encode(saved)
  var contents = List<u8>()
  contents.put_be32(crc.crc32(0, body))
  contents + body
}

// Returns none if the contents are damaged.
pub fn decode(contents: [u8]) -> Save? {
  checksum = try contents.be32(0)
  body = contents[checksum_size..]
  if crc.crc32(0, body) != checksum { return none }
  bytes.try_decode<Save>(body)
}

// Whether every crystal is still there, and no best is lost or worse.
spec fn keeps_all(now: Save, before: Save) -> Bool {
  now.notebook.specimens.has_all(before.notebook.specimens)
    and are_no_worse(now.bests, before.bests)
}

// Whether each crystal and each best is from one of these two.
spec fn invents_nothing(now: Save, first: Save, second: Save) -> Bool {
  are_crystals_real = every specimen in now.notebook.specimens {
    first.notebook.specimens.has(specimen) or second.notebook.specimens.has(specimen)
  }

  are_crystals_real and every slice_id, best in now.bests.scores {
    first.bests.scores.get(slice_id) == best or second.bests.scores.get(slice_id) == best
  }
}

// Returns what the file should hold once this game is saved. `contents` is what it holds now, which
// other games may have added to, or none if there's no file. Returns none if it's damaged.
pub fn updated(contents: [u8]?, game: Save) -> List<u8>? {
  claim (result is none) == (contents is some(held) and decode(held) is none)
  claim if result is some(written) and contents is none {
    if decode(written) returns reread { reread == game }
  }

  claim if result is some(written) and contents is some(held) and decode(held) is some(before) {
    if decode(written) returns reread {
      reread is some(now)
        and now.place == game.place
        and keeps_all(now, before)
        and keeps_all(now, game)
        and invents_nothing(now, before, game)
    }
  }

  var merged = try decode(contents else return encode(game))
  merged.place = game.place
  merged.notebook.merge(game.notebook)
  merged.bests.merge(game.bests)
  encode(merged)
}
