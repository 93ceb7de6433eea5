// Saves the game at a signal, whatever the terminal is doing. A write to a stalled terminal blocks
// its whole thread, so the latest play is kept where a second thread can reach it.
import cores
import sockets { SignalQueue }
import tasks
import unix { SignalKind }
import ./save_file { SaveFile }
import ./snapshot { Snapshot }

// The signals that can be caught, and would otherwise end the program.
pub const fatal_signals: List<SignalKind> =
  SignalKind.all.filter(kind => kind.can_be_received and kind is not :winch | :chld | :cont | :tstp)

const changed = tasks.Notify.new()

// Each follows the one before, though play usually ends with no signal.
type Phase = playing | signaled | ended

// What the two threads share.
pub type Mailbox { latest: Snapshot? = none, reached: Phase = :playing }

pub locked port Rescue = Mailbox { offer, take_latest, advance, phase }

locked port Threads = cores.Crew<()>

pub fn Mailbox.new() -> Mailbox { Mailbox {} }

// Call this at each play, before the screen shows it.
pub fn Mailbox.offer(edit self, take game: Snapshot) {
  @latest = game
  changed.wake_all()
}

fn Mailbox.take_latest(edit self) -> Snapshot? { @latest.take() }

fn Mailbox.advance(edit self, next: Phase) {
  if @reached != :ended { @reached = next }
  changed.wake_all()
}

fn Mailbox.phase(self) -> Phase { @reached }

// Runs `work`, and cancels it once this phase is reached.
fn until<R>(phase: Phase, work: fn() -> R) -> R {
  tasks.cancel_when(work, () => { _ = changed.wait_until(() => Rescue.phase() == phase) })
}

// Waits for a signal, and then saves the latest play, and any that still gets in after it.
fn watch(signals: SignalQueue, file: SaveFile?) {
  Signals.exit_with_signal(signals.next() else return)
  Rescue.advance(:signaled)
  while changed.wait_for_item(() => Rescue.take_latest()) is :ok(game) {
    // If the main thread ever gets free, it tries again, and says what went wrong.
    if file is some(destination) { _ = game.save_to(destination) }
  }
}

// Runs `play`, and cancels it at a signal, by which the program will then exit. The second thread
// has stopped when this returns, so it can't undo a later save.
pub fn around<R: Copy + Owned>(
  signals: SignalQueue,
  file: SaveFile?,
  play: concurrent fn() -> R,
) -> R {
  with Threads = cores.Crew<()>.new() {
    cores.with_threads(
      Threads,
      () => {
        // If the system has no thread to spare, the game still saves on leaving.
        _ = Threads.start(())
        played = until(:signaled, play)
        Rescue.advance(:ended)
        played
      },
      // SIGTERM would cancel this thread too, just when it's needed.
      _ => tasks.uncanceled(forever, () => until(:ended, () => watch(signals, file))),
    )
  }
}
