import sockets { FakeSignals }
import system { FakeDisk }
import ./samples { in_state_folder }

with Fs, Disk, FileInfo, FileControl = FakeDisk.new(),
  Signals = FakeSignals.new(),
  Rescue = Mailbox.new()

fn snapshot_after_turns(turns: Int) -> Snapshot {
  var game = samples.game_on([])
  for _ in 0..turns { game.turn(:clockwise) }
  Snapshot.of(game)
}

// Like a write to a stalled terminal, this takes no notice of a signal.
fn stall(time: Duration) { _ = tasks.uncanceled(forever, () => tasks.sleep(time)) }

test "whenever the signal comes, the latest play is saved while the game is still stuck" {
  games = [1, 2, 3].map(turns => snapshot_after_turns(turns))
  Signals.after(Duration.from_ms(each(0, 999, 1000, 1001, 2000, 2500)), :usr1)

  // The rule is for a sound disk, so only the order of the threads varies.
  simulate(only: [], () => {
    seen = sockets.receive_signals(fatal_signals, signals => {
      run_with_rescue(signals, in_state_folder(), () => {
        for game in games {
          Rescue.offer(game)
          stall(1s)
        }

        stall(2s)  // This is still within the 5 s that the last signal leaves.
        tasks.uncanceled(forever, () => in_state_folder().load())
      })
    })

    expect seen == games[2].contents and Signals.exit_signal == :usr1
  })
}

test "a game with no play doesn't replace a save, even if it's offered" {
  (played, idle) = (snapshot_after_turns(1), snapshot_after_turns(0))
  in_state_folder().store(played.contents)
  Signals.after(1s, :usr1)
  sockets.receive_signals(fatal_signals, signals => {
    run_with_rescue(signals, in_state_folder(), () => {
      Rescue.offer(idle)
      stall(2s)
    })
  })

  expect in_state_folder().load() == played.contents and Signals.exit_signal == :usr1
}

test "with no signal, it saves nothing" {
  sockets.receive_signals(fatal_signals, signals => {
    run_with_rescue(signals, in_state_folder(), () => {
      Rescue.offer(snapshot_after_turns(1))
      stall(1s)
    })
  })

  expect in_state_folder().load() is none and Signals.exit_signal is none
}
