// These tests run the real main on a fake terminal. Time is simulated, so waiting takes no time.
import sockets { FakeSignals }
import system { FakeEnv, FakeLog, FakeStdin, FakeStdout }
import unix { FakeTerminal }
import extra/tui
import /test/walkthrough { winning_keys }
import ./screens
import ./slice

with Env = FakeEnv { vars: Map(), arguments: ["--seed", "7"] },
  Log = FakeLog.new(),
  Signals = FakeSignals.new(),
  Stdin = FakeStdin { input: [], stays_open: true },
  Stdout, Console = FakeStdout.new(),
  Terminal = FakeTerminal.new()

test "q quits, and the terminal is put back" {
  // If the q were lost, the program would rightly keep running.
  run_as_written()
  Stdin.after(1s, "x")
  Stdin.after(2s, "q")
  expect main() == 0 and Terminal.mode is :normal
  expect Stdout.out.contains("Slice 1: Garnet gneiss")
  expect Stdout.out.ends_with("To play this slice again: crystals --seed 7 --slice 1\n")
}

test "Ctrl-C isn't a success" {
  run_as_written()
  Stdin.after(1s, "\x03")
  expect main() == 130
}

test "the terminal is put back after SIGTERM" {
  run_as_written()  // If the signal were lost, the program would rightly keep running.
  Signals.after(1s, :term)
  _ = main()
  expect Terminal.mode is :normal and Signals.exit_signal == :term
}

test "it says so if there's no terminal" {
  Terminal.attached = false
  expect main() == 1 and Log.lines.any(line => line.contains("can't use the terminal"))
}

test "a slice number that's out of range is refused, with the true range" {
  Env.arguments = ["--slice", each("0", "-1", "4294967296")]
  expect main() == 2 and Log.lines.any(line => line.contains("--slice must be 1 to 4000000000"))
}

test "the options that it prints are accepted, even after the highest slice" {
  set_time_limit(120s)
  run_as_written()
  Env.arguments = ["--seed", "7", "--slice", "4000000000"]
  Stdin.after(1s, "{winning_keys(SliceId(7, 4_000_000_000))}\rq")
  expect main() == 0

  words = Stdout.out.cut_bytes("again: crystals ").1 else panic("it printed no options")
  Env.arguments = words.utf8_lossy().words().map(word => "{word}")
  expect cli.read<Options>("crystals") succeeds
  expect not Env.arguments.has("4000000000")
}

test "the slice is a stencil unless the terminal has 256 colors" {
  run_as_written()
  (term, is_stencil) = each(("xterm", true), ("xterm-256color", false))
  Env.vars["TERM"] = term
  Stdin.after(1s, "q")
  expect main() == 0 and Stdout.out.contains("▒") == is_stencil
}

// Returns what a terminal was showing just before the program left its full screen.
fn last_screen() -> tui.Frame {
  var pane = tui.Pane.new(80, 24, 0)
  _ = pane.push(Stdout.out.cut_bytes("\x1b[?1049l").0)
  pane.frame(0)
}

test "the chosen slice reaches the terminal at the stage's angle, however many colors it has" {
  run_as_written()
  (name, value) = each(
    ("COLORTERM", "truecolor"),
    ("TERM", "xterm-256color"),
    ("TERM", "xterm"),
    ("NO_COLOR", "1"),
  )
  Env.vars["TERM"] = "xterm-256color"
  Env.vars[name] = value
  Env.arguments = ["--seed", "3", "--slice", "7"]
  Stdin.after(1s, "xxxx")
  Stdin.after(2s, "xk")
  Stdin.after(3s, "q")
  expect main() == 0

  pose = slice.Pose { spot: slice.Spot { x: 0, y: 17 }, angle: 5 }
  truth = screens.Truth { ground: App.new(SliceId(3, 7)).crossing.ground, pose }
  match value {
    "truecolor" => screens.expect_full_color(last_screen(), truth)
    "xterm-256color" => screens.expect_darker_footing(last_screen(), truth)
    else => screens.expect_stencil(last_screen(), truth)
  }
}

test "with 16 colors or none, the opening message and the help say what filled in means" {
  run_as_written()
  (name, value, is_stencil) = each(
    ("NO_COLOR", "1", true),
    ("TERM", "xterm", true),
    ("TERM", "xterm-256color", false),
    ("COLORTERM", "truecolor", false),
  )
  Env.vars["TERM"] = "xterm-256color"
  Env.vars[name] = value
  Stdin.after(1s, each("", "?"))
  Stdin.after(2s, "\x03")
  expect main() == 130

  // The opening message may show below the help, and mustn't count for it.
  screen = last_screen().text()
  words = screen.cut_text("escape close").0
  expect words.contains("Filled-in grains are bright") == is_stencil
  expect words.lower_ascii().contains("fill") == is_stencil
}

test "without a seed, it prints the one that it played" {
  run_as_written()
  Env.vars = Map.of_pairs([("TERM", "xterm-256color"), ("COLORTERM", "truecolor")])
  Env.arguments = []
  Stdin.after(1s, "q")
  expect main() == 0

  words = Stdout.out.cut_bytes("crystals --seed ").1 else panic("it printed no options")
  seed = words.cut(' ').0.to_int() else panic("it printed no seed")
  screens.expect_full_color(last_screen(), screens.truth_of(App.new(SliceId(seed, 1))))
}
