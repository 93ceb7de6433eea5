// Slices, games and saves for tests.
import random
import ./app { App }
import ./optics { Grain, Mineral, Phase }
import ./puzzle { Puzzle }
import ./rock { Rock }
import ./save { Save }
import ./save_file { SaveFile }
import ./slice { Slice, Spot }
import ./slice_id { SliceId }

// Each grain is a band from top to bottom, two spots wide. The first begins at column 1, next to
// the start, and glass follows the last.
pub fn bands(kinds: [(Mineral, Phase)]) -> Slice {
  var banded = Slice.bare()
  for id, (mineral, extinction) in kinds {
    for y in 0..slice.height {
      for x in 2 * id + 1..=2 * id + 2 {
        banded.lay(Spot { x, y }, Grain { id, mineral, extinction })
      }
    }
  }

  banded
}

// A cut slice whose crystals go dark at random angles. It's much quicker to make than a puzzle, but
// there may be no way across it.
pub fn jumbled(kind: Rock, seed: Int) -> Slice {
  var rng = random.new(seed)
  var ground = rock.cut(kind, edit rng)
  for id in ground.crystal_ids() { ground.set_extinction(id, rng.below(optics.quarter_turn)) }
  ground
}

// A game on the first jumbled slice that can be crossed, counting up from this seed.
pub fn jumbled_game(seed: Int) -> App {
  first = Puzzle.of(jumbled(:gneiss, seed)) else return jumbled_game(seed + 1)
  App.with_puzzle(SliceId(7, 1), first)
}

pub fn game_on_ground(take ground: Slice, slice_id: SliceId = SliceId(7, 1)) -> App {
  App.with_puzzle(slice_id, Puzzle.of(ground) else panic("the ground can be crossed"))
}

pub fn game_on(kinds: [(Mineral, Phase)]) -> App { game_on_ground(bands(kinds)) }

// The save of a game that has crossed slice 1 of this seed, with one best and one garnet's sketch.
pub fn crossed_save(seed: Int = 7) -> Save {
  var game = game_on_ground(bands([(:garnet, 0)]), SliceId(seed, 1))
  for _ in 0..3 { game.dash(:right) }
  expect game.notebook.specimens.size == 1 and game.bests.scores.size == 1
  game.to_save()
}

pub fn in_state_folder() -> SaveFile { SaveFile { folder: "state/crystals" } }
