// Crosses each kind of rock at par in the built program.
import /src/rock { Rock }
import /src/slice_id { SliceId }
import ./player { Player }
import ./walkthrough { winning_keys }

const seed = 2027

fn main() {
  var game = Player.start(seed)
  for index, kind in Rock.all {
    game.wait_for("Slice {index + 1}: {kind.title}")
    game.press(winning_keys(SliceId(seed, index + 1)))
    game.wait_for("the fewest possible!")
    game.press("\r")
  }

  game.wait_for("Slice 7: Garnet gneiss")
  game.quit()
}
