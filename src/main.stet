// crystals [--seed N | --new] [--slice N] [--no-save]
//
// Plays When the Crystals Go Dark on the terminal.
import cli
import io
import screen_io { ScreenIo }
import settings
import sockets { SignalQueue }
import terminal
import extra/term_ui as ui
import ./app { App }
import ./eyepiece { Look }
import ./rescue { Rescue }
import ./save { Save }
import ./save_file { SaveFile }
import ./slice_id { SliceId, SliceNumber }
import ./snapshot { SaveOutcome, Snapshot }
import ./view

// Cross a slice of rock under a polarizing microscope, walking only on dark grains.
data Options {
  seed: Int?,           // play the same slices as another game with this seed
  slice: SliceNumber?,  // begin at this slice
  new: Bool,            // draw a new seed, and keep the notebook and the bests
  no_save: Bool,        // neither read nor write the saved game
} where not new or seed is none, "--new can't go with --seed"

Options is cli.Cli { seed as "--seed N", slice as "--slice N" }

// Nothing writes to the file without merging.
claim never uses files except [SaveFile.load, SaveFile.store, SaveFile.store_if_first]

// Nor does anything replace a save without asking whether there has been play.
claim never uses SaveFile.store except [Snapshot.save_to]

// A seed that the program picks is short, so that it's easy to pass on.
const seed_choices = 1_000_000

// How long the program has to finish after a signal such as SIGTERM.
const time_to_stop = 5s

// `file` is none if the game isn't to be saved, and `last_save` is none until a save is tried.
type Sitting { game: App, file: SaveFile?, last_save: SaveOutcome? = none }

fn Sitting.save(edit self) {
  claim if old @game.plays == 0 { SaveFile.store never called }

  file = @file else return
  @last_save = Snapshot.of(@game).save_to(file)
}

fn Sitting.is_unsaved(self) -> Bool { @last_save is some(:failed(_)) }

// How far a game has come. Comparing two of these shows what a key has done.
data Progress { plays: Size, crystals: Size, is_across: Bool }

fn progress_of(game: App) -> Progress {
  Progress {
    plays: game.plays,
    crystals: game.notebook.specimens.size,
    is_across: game.crossing.is_across(),
  }
}

// A new crystal or a crossing is saved at once. Other play waits until the player leaves.
fn is_milestone(before: Progress, now: Progress) -> Bool {
  now.crystals > before.crystals or now.is_across and not before.is_across
}

// Call this before the screen shows what has happened, so that a signal can't lose it.
fn Sitting.keep_progress(edit self, before: Progress) {
  now = progress_of(@game)

  // The view runs many times for each key, and a snapshot copies the whole notebook.
  if now.plays > before.plays { Rescue.offer(Snapshot.of(@game)) }
  if is_milestone(before, now) { @save() }
}

fn draw_seed(other_than: Int?) -> Int {
  loop {
    seed = Random.below(seed_choices)
    if seed != other_than { return seed }
  }
}

// Carries on from the saved place, unless there is none or the options ask for another slice.
fn opening_game(options: Options, take saved: Save?) -> App {
  claim result.plays == 0
  claim if saved is some(kept) {
    identical((result.notebook, result.bests), (kept.notebook, kept.bests))
  }

  number = options.slice else 1
  earlier = saved else return App.new(SliceId(options.seed else draw_seed(none), number))
  if options.seed is none and options.slice is none and not options.new {
    return App.resumed(earlier)
  }

  saved_seed = earlier.place.slice_id.seed
  seed = if options.new { draw_seed(saved_seed) } else { options.seed else saved_seed }
  App.new(SliceId(seed, number), earlier.notebook, earlier.bests)
}

// Runs the view until it ends, and returns how that was and the sitting as it then stands.
fn play(take sitting: Sitting, screen: terminal.Screen) -> (ui.Ending, Sitting) {
  look: Look = if terminal.palette(:output) is :ansi256 | :true_color { :shaded } else { :stencil }
  ending = with ScreenIo = screen.io() {
    ui.run(edit sitting, ui.Options { uses_mouse: false }, (edit draft, edit provider) => {
      before = progress_of(draft.game)
      with ui.View = edit provider { view.show(edit draft.game, look, draft.is_unsaved()) }
      draft.keep_progress(before)
    })
  }

  (ending, sitting)
}

fn play_and_save(
  edit sitting: Sitting,
  screen: terminal.Screen,
  signals: SignalQueue,
) -> ui.Ending {
  // The closure runs beside a second thread, so it can't edit what it captures. It plays on a copy
  // of the sitting, and hands that back.
  (ending, played) = with Rescue = rescue.Mailbox.new() {
    rescue.run_with_rescue(signals, sitting.file, () => play(copy sitting, screen))
  }

  sitting = played

  // Signals are still caught here, so a second hangup can't cut the save short.
  as_cleanup(() => sitting.save())
  ending
}

// Takes over the terminal and the signals for as long as the sitting lasts.
fn run_on_screen(edit sitting: Sitting) -> ui.Ending {
  (ending, received) = terminal.full_screen(time_to_stop, screen => {
    sockets.receive_signals(rescue.fatal_signals, signals => {
      play_and_save(edit sitting, screen, signals)
    })
  })

  // If a signal stopped the program, it exits by that signal once main has returned.
  if received is some(signal) { Signals.exit_with_signal(signal) }
  ending
}

fn say_goodbye(sitting: Sitting) {
  last = sitting.game.slice_id
  Console.print("To play this slice again: crystals --seed {last.seed} --slice {last.number}")
  advice = "To carry on, run crystals with no options."
  outcome = sitting.last_save else return
  match outcome {
    :stored => Console.print("Your game is saved. {advice}")
    :left_as_it_was => Console.print("You didn't play, so your saved game is as it was. {advice}")
    :failed(reason) => io.print_error("crystals: can't save the game: {reason}")
  }
}

pub fn main() -> u8 {
  options = cli.read<Options>("crystals") catch e { return cli.report(e) }
  file = if options.no_save {
    none
  } else {
    save_file.locate() catch e { return settings.report(e) }
  }

  saved = file?.load() catch e {
    return io.report(
      1,
      "crystals: can't read the saved game: {e}. To play without it, use --no-save",
    )
  }

  var sitting = Sitting { game: opening_game(options, saved), file }
  ending = run_on_screen(edit sitting) catch e {
    return io.report(1, "crystals: can't use the terminal: {e}")
  }

  say_goodbye(sitting)
  match ending {
    :quit => if sitting.is_unsaved() { 1 } else { 0 }
    :interrupted => 130  // as a shell reports Ctrl-C
  }
}
