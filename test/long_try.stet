// Carries on a try of a million moves in the built program, and takes some of its turns back.
import /src/app { App }
import /src/slice { Direction }
import /src/slice_id { SliceId }
import ./player { Player, saved_game }

// Each has two turns and two steps.
const rounds = 250_000

fn main() {
  var long_try = App.new(SliceId(7, 1))
  for _ in 0..rounds {
    for direction in [Direction.up, :down] {
      long_try.turn(:clockwise)
      long_try.step(direction)
    }
  }

  saved_game().store(long_try.to_save())
  var game = Player.start(none)
  game.wait_for("stage 160° · turns 500000 ")
  game.press("u".repeat(1000))
  game.wait_for("stage 200° · turns 499000 ")
  game.quit()

  for _ in 0..1000 { long_try.take_back() }
  if saved_game().load() != long_try.to_save() { panic("it saved another place") }
}
