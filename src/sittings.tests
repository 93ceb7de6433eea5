// Sittings of the real main, one after another or side by side, on a simulated machine. Each begins
// by making a slice, which is slow, so a test reads the file where it needn't see the screen. One
// that makes more than a few slices needs a longer time limit, which only its own block can set.
import codec
import file_details
import io
import extra/tui
import server/scenarios { HostProcess, becomes_true, read_file_bytes, start_command, write_file }
import /test/walkthrough { key_for, winning_keys }
import ./app { App }
import ./main
import ./optics
import ./samples { crossed_save }
import ./save { Place, Save }
import ./slice { Move, Pose, Spot }
import ./slice_id { SliceId }
import ./whims

with scenarios

const path = "/state/crystals/save"

// These sketch a muscovite on slice 2 of seed 6.
const keys_to_muscovite = "xxxxxll"
const on_muscovite = Pose { spot: Spot { x: 2, y: 18 }, angle: 5 }

const saved_message = "Your game is saved. To carry on, run crystals with no options."

const no_play_message =
  "You didn't play, so your saved game is as it was. To carry on, run crystals with no options."

fn on_a_machine(scene: fn()) {
  settings = ["XDG_STATE_HOME=/state", "TERM=xterm-256color", "COLORTERM=truecolor"]
  scenarios.run(main.main, autostart: false, settings: settings, scene)
}

fn screen(game: HostProcess) -> Text {
  var pane = tui.Pane.new(80, 24, 0)
  _ = pane.push(game.terminal_output().bytes)
  pane.frame(0).text()
}

// Types the keys, and waits for the screen to show the text.
fn press(game: HostProcess, keys: Str, expected: Str) {
  game.type_text(keys)
  _ = becomes_true(2s, () => screen(game).contains(expected))
  expect screen(game).contains(expected)
}

fn expect_no_change(game: HostProcess, keys: Str) {
  before = screen(game)
  game.type_text(keys)
  scenarios.wait(1s)
  expect screen(game) == before
}

fn start(options: Str, expected: Str = "Slice") -> HostProcess {
  game = start_command(options, has_terminal: true)
  press(game, "", expected)
  game
}

// Returns what's printed once the screen has been left.
fn quit(game: HostProcess, exit_code: Int = 0, key: Str = "q") -> Text {
  game.type_text(key)
  expect game.wait_for_exit(10s) == exit_code
  game.terminal_output().cut_text("\x1b[?1049l").1 else panic("it didn't leave the screen")
}

type Exit = q | ctrl_c | sigterm | sighup

fn leave(game: HostProcess, way: Exit) {
  match way {
    :q => game.type_text("q")
    :ctrl_c => game.type_text("\x03")
    :sigterm => game.signal(:term)
    :sighup => game.signal(:hup)
  }

  expect game.wait_for_exit(10s) is not none
}

fn saved() -> Save {
  save.decode(read_file_bytes(path) else panic("there's no file")) else panic("it's damaged")
}

fn write_save(game: Save) {
  write_file(path, save.updated(none, game) else panic("there's no file to be damaged"))
}

// Expects the game to print one line that has this name, and to play only with --no-save.
fn expect_refusal(name: Str) {
  for options in ["", "--seed 7"] {
    game = start_command(options, has_terminal: true)
    expect game.wait_for_exit(10s) == 1
    [line] = game.terminal_output().lines() else panic("it didn't print just one line")
    expect line.contains(name) and line.contains("--no-save") and not line.contains("\x1b")
  }

  _ = quit(start("--no-save --seed 7"))
}

test "the example in README.md runs as shown" {
  on_a_machine(() => {
    game = start("--seed 7", "stage 0° · turns 0 · par 8")
    press(game, "LL", "Too bright to stand on.")
    press(game, "xx", "You sketch this dark grain in your notebook.")
    press(game, "JLJLKKL", "stage 10° · turns 2")
    press(game, "zzKKKK", "stage 0° · turns 4")
    expect screen(game).contains("Too bright to stand on.")
    press(game, "xHKKL", "Underfoot  biotite")
    press(game, "xLLJ", "stage 10° · turns 6")
    press(game, "xxJLJLJLL", "Across in 8 turns, the fewest possible!")
    expect quit(game)
      == "To play this slice again: crystals --seed 7 --slice 1\r\n{saved_message}\r\n"
  })
}

test "with no options, the game carries on where it was left" {
  set_time_limit(240s)
  on_a_machine(() => {
    first = start("--seed 6 --slice 2")
    press(first, "{keys_to_muscovite}t", "the trail")
    goodbye = quit(first)
    expect goodbye.contains("To play this slice again: crystals --seed 6 --slice 2")
    expect goodbye.contains(saved_message)

    second = start("", "Welcome back")
    expect screen(second).contains("Slice 2: Granite") and not screen(second).contains("trail")
    expect screen(second).contains("stage 25° · turns 5 · par 14")
    press(second, "n", "0 of 9")
    expect screen(second).count("A sketch, with no name yet") == 1
    press(second, "nhl", "You've already sketched this crystal. Find another like it.")
    press(second, "x", "stage 30° · turns 6")
    press(second, "x", "The stage won't turn further")
    press(second, winning_keys(SliceId(6, 2), Pose { ..on_muscovite, angle: 6 }), "with 1 hint!")
  })
}

test "u takes back the turns of an earlier sitting, but not those of an earlier try" {
  on_a_machine(() => {
    first = start("--seed 6 --slice 2")
    press(first, "zr{keys_to_muscovite}xu", "You take back a turn.")
    _ = quit(first)

    second = start("", "stage 25° · turns 5")
    press(second, "u", "stage 20° · turns 4")
    press(second, "uuuuu", "There's no turn to take back.")
    _ = quit(second)
    expect saved().place == Place { slice_id: SliceId(6, 2), pose: slice.start, turns: 0, hints: 0 }
    expect saved().notebook.specimens.size == 1
  })
}

// The program wrote this before it had a `u`, after `keys_to_muscovite` and a hint.
const older_file = "c0ff774583cc2e1ff92afa812d486183d85d678610d71382766be9ec0206c0011c81f3dc60847067767c678663a7050182766be9ec02068278d54ce9828badf8b2021205"

test "a file from before there was a u carries on, and only later turns can be taken back" {
  on_a_machine(() => {
    write_file(path, codec.from_hex(older_file) else panic("it's hex"))
    first = start("", "stage 25° · turns 5")
    press(first, "u", "There's no turn to take back.")
    press(first, "xh", "stage 30° · turns 6")
    _ = quit(first)

    second = start("", "stage 30° · turns 6")
    press(second, "uu", "There's no turn to take back.")
    _ = quit(second)
    expect saved().notebook.specimens.size == 1
    expect saved().place
      == Place { slice_id: SliceId(6, 2), pose: on_muscovite, turns: 5, hints: 1 }
  })
}

test "Ctrl-C, SIGTERM and SIGHUP save just as q does" {
  on_a_machine(() => {
    game = start("--seed 6 --slice 2")
    press(game, "{keys_to_muscovite}t", "the trail")
    leave(game, each(Exit.all))
    expect saved().notebook.specimens.size == 1
    moves = List.filled(5, Move.turn(:clockwise)) + List.filled(2, Move.step(:right))
    expect saved().place
      == Place { slice_id: SliceId(6, 2), pose: on_muscovite, turns: 5, hints: 1, moves }
  })
}

test "a crystal counts once in any number of sittings, and another seed's is another" {
  set_time_limit(240s)
  on_a_machine(() => {
    first = start("--seed 6 --slice 2")
    press(first, keys_to_muscovite, "You sketch this dark grain")
    _ = quit(first)
    expect screen(start("NO_COLOR=1", "Welcome back")).contains("Filled-in grains are bright")

    second = start("--seed 6 --slice 2", "stage 0° · turns 0")
    press(second, keys_to_muscovite, "You've already sketched this crystal")
    _ = quit(second)
    expect saved().notebook.recognized_count() == 0
    press(start("--seed 23 --slice 2"), "xxxxxxll", "You recognize muscovite!")
  })
}

test "each crossing is compared with the best from earlier sittings" {
  set_time_limit(240s)
  on_a_machine(() => {
    at_par = winning_keys(SliceId(7, 1))
    for (keys, result) in [
      ("xz", "Across in 10 turns, 2 over par!"),
      ("tt", "Across in 8 turns, the fewest possible, with 2 hints! A new best!"),
      ("t", "Across in 8 turns, the fewest possible, with 1 hint! A new best!"),
      ("t", "Across in 8 turns, the fewest possible, with 1 hint! Best: 8 turns, 1 hint."),
      ("xz", "Across in 10 turns, 2 over par! Best: 8 turns, 1 hint."),
    ] {
      game = start("--seed 7")
      press(game, "{keys}{at_par}", " {result}\n")
      _ = quit(game)
    }

    next = start("", "Welcome back")
    expect screen(next).contains("Slice 2: Granite") and screen(next).contains("turns 0")
    press(next, "b", "Seed 7, slice 1: Garnet gneiss")
    expect screen(next).contains("par 8 · 8 turns, 1 hint") and screen(next).count("Seed") == 1
  })
}

test "the options start a slice afresh, which play makes the place, and keep the rest" {
  on_a_machine(() => {
    before = crossed_save()
    write_save(before)
    (options, seed, number, shown) = each(
      ("--slice 3", some(7), 3, "Slice 3: Gabbro"),
      ("--seed 6", some(6), 1, "Slice 1"),
      ("--new", none, 1, "Slice 1"),
      ("--new --slice 2", none, 2, "Slice 2"),
    )
    game = start(options, shown)
    expect screen(game).contains("You're the blinking mote")
    if number == 3 { expect screen(game).contains("par 20") }
    press(game, "n", "A sketch")
    press(game, "nb", "Seed 7, slice 1")
    press(game, "b", "turns 0")
    press(game, "xu", "You take back a turn.")
    _ = quit(game)

    played = saved().place.slice_id
    expect played.number == number
      and if seed is none { played.seed != 7 } else { played.seed == seed }
    expect saved()
      == Save { ..before, place: Place { slice_id: played, pose: slice.start, turns: 0, hints: 0 } }
  })
}

test "--new with --seed is a usage error" {
  on_a_machine(() => {
    refusal = scenarios.run_command("--new --seed 7")
    expect refusal.exit_code == 2 and refusal.stderr.contains("--new can't go with --seed")
  })
}

test "--no-save has no notebook and no bests, and leaves the file as it was" {
  on_a_machine(() => {
    write_save(crossed_save())
    before = read_file_bytes(path)
    game = start("--no-save --seed 7")
    press(game, "n", "0 of 9")
    expect not screen(game).contains("A sketch")
    press(game, "nb", "No bests yet")
    press(game, "b{winning_keys(SliceId(7, 1))}", "the fewest possible!\n")
    expect not quit(game).contains("saved") and read_file_bytes(path) == before
  })
}

test "two games at once keep each other's crystals, and the last to save decides the place" {
  set_time_limit(240s)
  on_a_machine(() => {
    (six, other) = (start("--seed 6 --slice 2"), start("--seed 23 --slice 2"))
    press(six, keys_to_muscovite, "You sketch this dark grain")
    press(other, "xxxxxxll", "You sketch this dark grain")
    _ = quit(other)
    _ = quit(six)
    next = start("", "stage 25°")
    press(next, "n", "muscovite, safe for")
    expect saved().place.slice_id == SliceId(6, 2)
  })
}

test "a damaged file is named and left alone, and --no-save still plays" {
  on_a_machine(() => {
    write_save(crossed_save())
    whole = read_file_bytes(path) else panic("it was written")
    damaged = each(copy whole[..whole.size / 2], [], concat(["hello"]))
    write_file(path, damaged)
    expect_refusal(path)
    expect read_file_bytes(path) == damaged
  })
}

test "a file that's damaged during a game is left alone, and q says so and exits with 1" {
  on_a_machine(() => {
    game = start("--seed 7")
    write_file(path, "hello")
    goodbye = quit(game, exit_code: 1)
    expect goodbye.contains("can't save the game: \"{path}\" is damaged")
      and not goodbye.contains("saved")
    expect scenarios.read_file(path) == "hello"
  })
}

test "a sketch is saved at once, with its place, and outlasts SIGKILL" {
  on_a_machine(() => {
    game = start("--seed 6 --slice 2")
    press(game, keys_to_muscovite, "You sketch this dark grain")
    scenarios.wait(1s)
    game.signal(:kill)
    next = start("", "stage 25° · turns 5")
    press(next, "n", "A sketch")
    expect saved().place.pose == on_muscovite
  })
}

test "every new crystal and every crossing is saved at once, and nothing else is" {
  set_time_limit(240s)
  on_a_machine(() => {
    // Every mineral has its name, so the screen reports none of the new crystals.
    var earlier =
      samples.game_on(optics.Mineral.all.flat_map(mineral => [(mineral, 0), (mineral, 0)]))
    for _ in 0..18 { earlier.dash(:right) }
    var model = App.new(SliceId(6, 1), earlier.notebook), expected = earlier.to_save()
    write_save(expected)

    game = start("--seed 6")
    for move in whims.best_way(model) {
      crystals = model.notebook.specimens.size
      whims.make_move(edit model, move)
      if model.notebook.specimens.size > crystals or model.crossing.is_across() {
        expected = model.to_save()
      }

      game.type_text(key_for(move))
      scenarios.wait(100ms)
      expect saved() == expected
    }

    expect saved().bests.scores.size == 1 and saved().notebook.specimens.size > 18
  })
}

test "if saving fails, play goes on, and q says why and exits with 1" {
  on_a_machine(() => {
    scenarios.main_host().edit_disk(disk => disk.denied = ["/state/crystals"])
    game = start("--seed 6 --slice 2")
    expect not screen(game).contains("not saved")
    press(game, keys_to_muscovite, "not saved")
    expect screen(game).contains("You sketch this dark grain")
    goodbye = quit(game, exit_code: 1)
    expect goodbye.contains("can't save the game") and goodbye.contains("access is denied")
    expect not goodbye.contains("saved")
  })
}

test "not saved stays through the next slice, until a save succeeds and makes up for the rest" {
  on_a_machine(() => {
    scenarios.main_host().edit_disk(disk => disk.free_bytes = 0)
    game = start("--seed 6")
    press(game, "{winning_keys(SliceId(6, 1))}\r", "Slice 2")
    expect screen(game).contains("not saved")
    scenarios.main_host().edit_disk(disk => disk.free_bytes = 1_000_000)
    press(game, keys_to_muscovite, "stage 25°")
    expect becomes_true(1s, () => not screen(game).contains("not saved"))
    expect saved().bests.scores.has(SliceId(6, 1)) and quit(game).contains("is saved")
  })
}

test "the options that the game printed don't replace the place, until there's play" {
  set_time_limit(240s)
  on_a_machine(() => {
    first = start("--seed 7 --slice 6")
    press(first, "x".repeat(41), "turns 41")
    _ = quit(first)
    before = read_file_bytes(path)

    idle = start("--seed 7 --slice 6")
    press(idle, "hunn", "There's no turn to take back.")
    expect quit(idle).ends_with("\n{no_play_message}\r\n") and read_file_bytes(path) == before
    _ = quit(start("", "stage 205° · turns 41"))

    played = start("--seed 7 --slice 6")
    press(played, "xu", "You take back a turn.")
    expect quit(played).contains(saved_message)
    expect screen(start("", "Slice 6")).contains("stage 0° · turns 0")
  })
}

test "closing a forgotten window doesn't put the place back" {
  set_time_limit(240s)
  on_a_machine(() => {
    first = start("--seed 7")
    press(first, "x", "turns 1")
    _ = quit(first)

    (forgotten, played) = (start(""), start(""))
    press(played, "u{winning_keys(SliceId(7, 1))}\rxxx", "stage 15° · turns 3")
    _ = quit(played)
    forgotten.signal(:hup)
    expect forgotten.wait_for_exit(10s) is not none
    expect screen(start("", "Slice 2")).contains("stage 15° · turns 3")
  })
}

test "with nothing saved, a game saves its place even without play" {
  on_a_machine(() => {
    expect quit(start("--seed 7 --slice 3")).contains(saved_message)
    expect screen(start("", "Slice 3: Gabbro")).contains("turns 0 · par 20")
  })
}

test "without play, no options and no way of leaving change the file" {
  on_a_machine(() => {
    write_save(crossed_save())
    before = read_file_bytes(path)
    game = start(each("", "--seed 7", "--slice 1", "--new"))
    press(game, "hunn", "There's no turn to take back.")
    leave(game, each(Exit.all))
    expect read_file_bytes(path) == before
      and game.terminal_output().ends_with("\n{no_play_message}\r\n")
  })
}

test "each kind of play is enough to replace another game's place, and no other key is" {
  on_a_machine(() => {
    // On the muscovite at 30°, a further turn is refused, and so is a step to the right.
    var left = App.new(SliceId(6, 2))
    for _ in 0..5 { left.turn(:clockwise) }
    for _ in 0..2 { left.step(:right) }
    left.turn(:clockwise)
    while left.notice != :too_bright { left.step(:right) }
    write_save(left.to_save())

    game = start("", "stage 30°")
    write_save(crossed_save())
    before = read_file_bytes(path)
    every_play = "hHzutr\r"
    (keys, is_play) = each(
      ("h", true),
      ("H", true),
      ("z", true),
      ("u", true),
      ("t", true),
      ("r", true),
      ("hl", true),
      ("xlL\r 0a\t", false),
      ("n{every_play}nb{every_play}b?{every_play}?", false),
    )
    game.type_text(keys)
    expect quit(game).contains(if is_play { saved_message } else { no_play_message })
    expect if is_play {
      saved().place.slice_id == SliceId(6, 2)
    } else {
      read_file_bytes(path) == before
    }
  })
}

test "play still counts on the next slice" {
  on_a_machine(() => {
    game = start("--seed 7")
    press(game, "{winning_keys(SliceId(7, 1))}\r", "Slice 2")
    expect quit(game).contains(saved_message) and saved().place.slice_id == SliceId(7, 2)
  })
}

test "a game with no play leaves a save that was made after it began" {
  on_a_machine(() => {
    game = start("--seed 6")
    write_save(crossed_save())
    before = read_file_bytes(path)

    // It has nothing to write, so a full disk is no failure.
    if each(false, true) { scenarios.main_host().edit_disk(disk => disk.free_bytes = 0) }
    expect quit(game).contains(no_play_message) and read_file_bytes(path) == before
  })
}

test "a folder on a drive that's away isn't taken for a first game" {
  set_time_limit(240s)
  on_a_machine(() => {
    first = start("--seed 7")
    press(first, "{winning_keys(SliceId(7, 1))}\rxxx", "stage 15° · turns 3")
    _ = quit(first)

    machine = scenarios.main_host()
    machine.run_function(
      () => {
        io.rename("/state/crystals", "/away")
        file_details.make_symlink("/drive", "/state/crystals")
      } catch e {
        panic("{e}")
      }
    )
    expect_refusal("/state/crystals")
    expect machine.edit_disk(
      disk => disk.files.keys() == ["/away/save"] and not disk.is_folder("/drive")
    )

    machine.run_function(() => io.rename("/away", "/drive") catch e { panic("{e}") })
    back = start("", "Slice 2")
    expect screen(back).contains("stage 15° · turns 3")
    press(back, "b", "par 8 · 8 turns, 0 hints")
  })
}

test "with a file in the folder's place, the game starts, and says on leaving that it can't save" {
  on_a_machine(() => {
    write_file("/state/crystals", "hello")
    game = start("--seed 7")
    press(game, "x", "turns 1")
    expect not screen(game).contains("not saved")
    (key, exit_code) = each(("q", 1), ("\x03", 130))
    goodbye = quit(game, exit_code, key)
    expect goodbye.contains("can't save the game") and not goodbye.contains("Your game is saved.")
    expect scenarios.read_file("/state/crystals") == "hello"
  })
}

test "a restart after a crossing carries on at that slice, and keeps the best" {
  on_a_machine(() => {
    first = start("--seed 7")
    press(first, "{winning_keys(SliceId(7, 1))}rxx", "stage 10° · turns 2")
    _ = quit(first)

    second = start("", "Slice 1")
    expect screen(second).contains("stage 10° · turns 2")
    press(second, "b", "par 8 · 8 turns, 0 hints")
    press(second, "buuu", "There's no turn to take back.")
    expect screen(second).contains("stage 0° · turns 0")
  })
}

test "the second gauge looks the way of the last step tried, until a restart or a new sitting" {
  on_a_machine(() => {
    game = start("--seed 7")
    press(game, "xh", "Next left  the edge of the slide")
    press(game, "u", "You take back a turn.")
    expect screen(game).contains("Next left  the edge of the slide")
    press(game, "r", "Next right")
    press(game, "k", "Next up")
    _ = quit(game)
    expect screen(start("", "Welcome back")).contains("Next right")
  })
}

test "no page opens over another, and q closes a page before it quits" {
  on_a_machine(() => {
    game = start("--seed 7")
    press(game, "n", "Notebook")
    expect_no_change(game, "b?")
    press(game, "qb", "No bests yet")
    expect_no_change(game, "n?")
    press(game, "q", "Slice 1")
    expect game.wait_for_exit(1s) is none and not screen(game).contains("No bests yet")
    _ = quit(game)
  })
}
