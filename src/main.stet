// crystals [--seed N] [--slice N]
//
// Plays When the Crystals Go Dark on the terminal.
import cli
import io
import screen_io { ScreenIo }
import terminal
import extra/term_ui as ui
import ./app { App }
import ./eyepiece { Look }
import ./slice_id { SliceId, SliceNumber }
import ./view

// Cross a slice of rock under a polarizing microscope, walking only on dark grains.
data Options {
  seed: Int?,              // play the same slices as another game with this seed
  slice: SliceNumber = 1,  // begin at this slice
}

Options is cli.Cli { seed as "--seed N", slice as "--slice N" }

// A seed that the program picks is short, so that it's easy to pass on.
const seed_choices = 1_000_000

// How long the program has to finish after a signal such as SIGTERM.
const time_to_stop = 5s

// Takes over the terminal, runs the view until it ends, and then puts the terminal back.
fn run_on_screen(edit app: App) -> ui.Ending {
  look: Look = if terminal.palette(:output) is :ansi256 | :true_color { :shaded } else { :stencil }
  (ending, received) = terminal.full_screen(time_to_stop, screen => with ScreenIo = screen.io() {
    ui.run(
      edit app,
      ui.Options { uses_mouse: false },
      (edit draft, edit provider) => with ui.View = edit provider { view.show(edit draft, look) },
    )
  })

  // If a signal stopped the program, it exits by that signal once main has returned.
  if received is some(signal) { Signals.exit_with_signal(signal) }
  ending
}

fn main() -> u8 {
  options = cli.read<Options>("crystals") catch e { return cli.report(e) }
  var app = App.new(SliceId(options.seed else Random.below(seed_choices), options.slice))
  ending = run_on_screen(edit app) catch e {
    return io.report(1, "crystals: can't use the terminal: {e}")
  }

  last = app.slice_id
  Console.print("To play this slice again: crystals --seed {last.seed} --slice {last.number}")
  match ending {
    :quit => 0
    :interrupted => 130  // as a shell reports Ctrl-C
  }
}
