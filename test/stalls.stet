// Ends the built program by each signal that can be caught, and however its terminal has stalled,
// and checks that every move which the screen had shown is saved.
import tasks
import unix { SignalKind }
import /src/app { App }
import /src/slice_id { SliceId }
import ./player { Player, saved_game }

table Stall    | unseen_turns: Size {
  unread       | 5
  flow_control | 0
  not_stalled  | 0
}

// Each of these makes the game write to the terminal, before the signal comes.
type Prelude = nothing | quit | ctrl_c | ctrl_z | sigcont

data Case { stall: Stall, prelude: Prelude = :nothing, signal: SignalKind }

const harmless: [SignalKind; 4] = [:winch, :chld, :cont, :tstp]

fn pause() { _ = tasks.sleep(100ms) }

fn has_seen_turns(stall: Stall) -> Bool {
  place = saved_game().load()?.place else panic("there's no file")
  3 <= place.turns <= 3 + stall.unseen_turns and place.pose.angle == place.turns
}

// Returns whether the moves were kept. `one_turn` is the game to carry on from.
fn keeps_moves(case: Case, one_turn: App) -> Bool {
  saved_game().store(one_turn.to_save())
  var game = Player.start(none)
  game.wait_for("turns 1 ")
  game.press("xx")
  game.wait_for("stage 15° · turns 3 ")

  if case.stall == :flow_control { game.stop_output() }
  for _ in 0..case.stall.unseen_turns {
    game.press("x")
    pause()
  }

  match case.prelude {
    :nothing => {}
    :quit => game.press("q")
    :ctrl_c => game.press("\x03")
    :ctrl_z => game.press("\x1a")
    :sigcont => game.signal(:cont)
  }

  pause()
  game.signal(case.signal)
  if case.stall == :not_stalled {
    return game.ends_by(case.signal) is not none and has_seen_turns(case.stall)
  }

  signaled = Clock.monotonic()
  while not has_seen_turns(case.stall) and Clock.monotonic() - signaled < 7s { pause() }

  // Closing the terminal ends the stall, so the moves have to be there before that, and after.
  was_in_time = has_seen_turns(case.stall)
  game.close_terminal()
  was_in_time and has_seen_turns(case.stall)
}

fn main() {
  var one_turn = App.new(SliceId(7, 1)), cases = List<Case>()
  one_turn.turn(:clockwise)
  for stall in [Stall.unread, :flow_control] {
    for signal in [SignalKind.hup, :int, :quit, :usr1] { cases.push(Case { stall, signal }) }
    for prelude in Prelude.all { cases.push(Case { stall, prelude, signal: :term }) }
  }

  for signal in SignalKind.all {
    if signal.can_be_received and not harmless.has(signal) {
      cases.push(Case { stall: :not_stalled, signal })
    }
  }

  losses = cases.filter(case => not keeps_moves(case, one_turn))
  for case in losses { Console.print("Moves were lost: {case}") }
  if not losses.is_empty() { panic("moves were lost") }
}
