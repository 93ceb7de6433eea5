// Runs the built program on a save with 1,000 slices crossed. It checks that starting, saving and
// opening the bests each add under a quarter of a second, and that games which save at the same
// time, or whose terminals are closed, lose nothing.
import tasks
import /src/bests { Bests, Score }
import /src/notebook { Notebook }
import /src/optics { Grain, Mineral }
import /src/save { Place, Save }
import /src/slice
import /src/slice_id { SliceId }
import ./player { Player, saved_game }
import ./walkthrough { winning_keys }

const slices_crossed = 1000

// No slice has more crystals than this.
const crystals_in_a_slice = 84

fn long_career() -> Save {
  var book = Notebook.new(), kept = Bests.new()
  for number in 1..=slices_crossed {
    kept.record(SliceId(99, number), Score { par: 20, turns: 30, hints: 1 })
    for id in 0..crystals_in_a_slice {
      mineral = Mineral.all[id % Mineral.all.size]
      _ = book.observe(SliceId(99, number), Grain { id, mineral, extinction: 0 }, 0)
    }
  }

  place = Place { slice_id: SliceId(99, 1), pose: slice.start, turns: 0, hints: 0 }
  Save { place, notebook: book, bests: kept }
}

// Starting adds the time to load the file. That's timed here, since in the program it would be lost
// in the time to make a slice. Each time is the least of several, as other scripts are running too.
fn check_speed() {
  var least = [1h; 3]
  for _ in 0..5 {
    var game = Player.start(7)
    game.wait_for("Slice 1")
    began = Clock.monotonic()
    _ = saved_game().load()
    loaded = Clock.monotonic()
    game.press("b")
    game.wait_for("Seed 99, slice 1:")
    opened = Clock.monotonic()
    game.press("bx")  // With no play, quitting would save nothing.
    game.quit()
    for at, time in [loaded - began, opened - loaded, Clock.monotonic() - opened] {
      least[at] = min(least[at], time)
    }
  }

  for at, job in ["Loading", "Opening the bests", "Saving and quitting"] {
    Console.print("{job}: {least[at]}")
    if least[at] >= 250ms { panic("that's too slow") }
  }
}

fn check_games_at_once() {
  seeds = [1, 2, 3, 4]
  ways = seeds.map(seed => winning_keys(SliceId(seed, 1)))
  _ = tasks.map_index(seeds.size, at => {
    var game = Player.start(seeds[at])
    game.wait_for("Slice 1")
    game.press(ways[at])
    game.wait_for("the fewest possible!")

    // Only the save on leaving can have this place.
    game.press("rxxx")
    game.wait_for("turns 3 ")
    game.close_terminal()
  })

  now = saved_game().load() else panic("there's no file")
  if now.place.turns != 3 { panic("closing the terminal didn't save") }
  if now.bests.scores.size != slices_crossed + seeds.size { panic("a best was lost") }
  if not now.notebook.specimens.has_all(long_career().notebook.specimens) {
    panic("a crystal was lost")
  }
}

fn main() {
  saved_game().store(long_career())
  check_speed()
  check_games_at_once()
}
