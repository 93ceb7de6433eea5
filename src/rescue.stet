// Saves the game at a signal, whatever the terminal is doing. A write to a stalled terminal blocks
// its whole thread, so the latest play is kept where a second thread can reach it.
import cores
import sockets { SignalQueue }
import tasks
import unix { SignalKind }
import ./save_file { SaveFile }
import ./snapshot { Snapshot }

// The signals that can be caught, and would otherwise end the program.
pub const fatal_signals: List<SignalKind> =
  SignalKind.all.filter(kind => kind.can_be_received and kind is not :winch | :chld | :cont | :tstp)

const mailbox_changed = tasks.Notify.new()

// Each follows the one before, though play usually ends with no signal.
type PlayState = playing | signaled | ended

// What the two threads share.
pub type Mailbox { latest: Snapshot? = none, state: PlayState = :playing }

pub locked port Rescue = Mailbox { offer, take_latest, advance, play_state }

locked port Threads = cores.Crew<()>

pub fn Mailbox.new() -> Mailbox { Mailbox {} }

// Call this at each play, before the screen shows it.
pub fn Mailbox.offer(edit self, take game: Snapshot) {
  @latest = game
  mailbox_changed.wake_all()
}

fn Mailbox.take_latest(edit self) -> Snapshot? { @latest.take() }

fn Mailbox.advance(edit self, next: PlayState) {
  if @state != :ended { @state = next }
  mailbox_changed.wake_all()
}

fn Mailbox.play_state(self) -> PlayState { @state }

// Runs `work`, and cancels it once play is in this state.
fn cancel_at<R>(state: PlayState, work: fn() -> R) -> R {
  tasks.cancel_when(work, () => {
    _ = mailbox_changed.wait_until(() => Rescue.play_state() == state)
  })
}

// Waits for a signal, and then saves the latest play, and any that still gets in after it.
fn save_after_signal(signals: SignalQueue, file: SaveFile?) {
  Signals.exit_with_signal(signals.next() else return)
  Rescue.advance(:signaled)
  while mailbox_changed.wait_for_item(() => Rescue.take_latest()) is :ok(game) {
    // If the main thread ever gets free, it tries again, and says what went wrong.
    if file is some(destination) { _ = game.save_to(destination) }
  }
}

// Runs `play`, and cancels it at a signal, by which the program will then exit. The second thread
// has stopped when this returns, so it can't undo a later save.
pub fn run_with_rescue<R: Copy + Owned>(
  signals: SignalQueue,
  file: SaveFile?,
  play: concurrent fn() -> R,
) -> R {
  with Threads = cores.Crew<()>.new() {
    cores.with_threads(
      Threads,
      () => {
        // If the system has no thread to spare, the game still saves on leaving.
        _ = Threads.start(())
        played = cancel_at(:signaled, play)
        Rescue.advance(:ended)
        played
      },
      // SIGTERM would cancel this thread too, just when it's needed.
      _ => tasks.uncanceled(
        forever,
        () => cancel_at(:ended, () => save_after_signal(signals, file)),
      ),
    )
  }
}
