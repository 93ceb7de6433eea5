// Plays a game with no screen, at random or by a best way.
import ./app { App }
import ./search
import ./slice { Direction, Move, Spin }

// What a player may do next. Random steps alone would seldom reach a place to turn.
pub type Whim = ask | walk_to_turn | step(Direction) | dash(Direction) | turn(Spin) | take_back

pub fn act(edit game: App, whim: Whim) {
  match whim {
    :ask => game.take_hint()
    :step(direction) => game.step(direction)
    :dash(direction) => game.dash(direction)
    :turn(spin) => game.turn(spin)
    :take_back => game.take_back()
    :walk_to_turn => for move in best_way(game) {
      :step(direction) = move else return
      game.step(direction)
    }
  }
}

pub fn best_way(game: App) -> List<Move> {
  search.way_across(game.crossing.ground, game.crossing.pose) else panic("there's a way on")
}

pub fn make_move(edit game: App, move: Move) {
  match move {
    :step(direction) => game.step(direction)
    :turn(spin) => game.turn(spin)
  }
}

// Stops this many moves short of the far edge.
pub fn follow_best_way(edit game: App, moves_left: Size = 0) {
  way = best_way(game)
  for move in way.first_items(max(way.size - moves_left, 0)) { make_move(edit game, move) }
}
