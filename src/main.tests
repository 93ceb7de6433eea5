// These tests run the real main on a fake terminal. Time is simulated, so waiting takes no time.
import sockets { FakeSignals }
import system { FakeEnv, FakeLog, FakeStdin, FakeStdout }
import unix { FakeTerminal }

with Env = FakeEnv { vars: Map(), arguments: ["--seed", "7"] },
  Log = FakeLog.new(),
  Signals = FakeSignals.new(),
  Stdin = FakeStdin { input: [], stays_open: true },
  Stdout, Console = FakeStdout.new(),
  Terminal = FakeTerminal.new()

test "q quits, and the terminal is put back" {
  // If the q were lost, the program would rightly keep running.
  run_as_written()
  Stdin.after(1s, "x")
  Stdin.after(2s, "q")
  expect main() == 0 and Terminal.mode is :normal
  expect Stdout.out.contains("Slice 1: Garnet gneiss")
  expect Stdout.out.ends_with("To play this slice again: crystals --seed 7 --slice 1\n")
}

test "Ctrl-C isn't a success" {
  run_as_written()
  Stdin.after(1s, "\x03")
  expect main() == 130
}

test "the terminal is put back after SIGTERM" {
  run_as_written()  // If the signal were lost, the program would rightly keep running.
  Signals.after(1s, :term)
  _ = main()
  expect Terminal.mode is :normal and Signals.exit_signal == :term
}

test "it says so if there's no terminal" {
  Terminal.attached = false
  expect main() == 1 and Log.lines.any(line => line.contains("can't use the terminal"))
}

test "a slice number that's out of range is refused, with the true range" {
  Env.arguments = ["--slice", each("0", "-1", "4294967296")]
  expect main() == 2 and Log.lines.any(line => line.contains("--slice must be 1 to 4000000000"))
}

test "the slice is a stencil unless the terminal has 256 colors" {
  run_as_written()
  (term, is_stencil) = each(("xterm", true), ("xterm-256color", false))
  Env.vars["TERM"] = term
  Stdin.after(1s, "q")
  expect main() == 0 and Stdout.out.contains("▒") == is_stencil
}
