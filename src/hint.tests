import random
import ./app { App }
import ./optics { Grain }
import ./puzzle
import ./rock { Rock }
import ./samples { game_on, jumbled_game }
import ./screens
import ./slice { Direction }
import ./slice_id { SliceId }
import ./whims { Whim, act, best_way }
import ./window { Window, olivine_window }

fn follow(edit crossing: Crossing, leg: Hint) {
  expect leg.trail[0] == crossing.pose.spot
  for spot in leg.trail[1..] {
    direction = Direction.all.first_where(each_way => crossing.pose.spot.neighbor(each_way) == spot)
      else panic("the trail has a gap")
    expect crossing.attempt(:step(direction))
  }

  turns = leg.turns else return
  for _ in 0..turns.count { expect crossing.attempt(:turn(turns.spin)) }
}

test "following the hints crosses each rock at par" {
  set_time_limit(120s)
  var rng = random.new(2)
  var crossing = Crossing.new(puzzle.generate(each(Rock.all), edit rng))
  while not crossing.is_across() { follow(edit crossing, next_leg(crossing)) }
  expect crossing.turns == crossing.par
}

// The generator's first try at each of these misses its target. The last is too hard.
test "a slice that's hard to tune is still within 2 of its target, and the hints cross it at par" {
  set_time_limit(120s)
  (seed, slice_number, target) = each((644, 4, 26), (0, 4, 26), (4, 5, 34), (160, 1, 8))
  var crossing = App.new(SliceId(seed, slice_number)).crossing
  expect target - 2 <= crossing.par <= target + 2
  while not crossing.is_across() { follow(edit crossing, next_leg(crossing)) }
  expect crossing.turns == crossing.par
}

test "a hint names the key that turns the right way" {
  expect olivine_window().press("t").contains("From here, press x 1 time.")
}

test "a hint outlasts any step and a refused turn, and moves nothing" {
  var window = Window(game_on([(:olivine, 2), (:olivine, 5)]))
  expect window.press("l") succeeds
  before = window.game.crossing
  expect window.press("t") succeeds
  leg = window.game.hint
  expect leg is not none
    and window.game.crossing.pose == before.pose
    and window.game.crossing.turns == 0
  expect window.press("jkhlz").contains("won't turn further") and window.game.hint == leg
}

test "a hint stays until the stage turns, and is counted" {
  var window = Window(game_on([(:olivine, 0), (:olivine, 14)]))
  expect window.press("t").contains("Follow the trail, and at its end press z 2 times.")
  screen = window.press("ll")
  expect screen.contains("You've sketched") and screen.contains("From here, press z 2 times.")
  expect window.press("t").contains("From here, press z 2 times.")
  expect not window.press("z").contains("press z") and window.game.hint is none
  expect window.press("zt").contains("Follow the trail all the way across.")
  expect window.press("{"l".repeat(75)}t").contains("the fewest possible, with 3 hints!")
  expect window.press("r").contains("turns 0")
    and window.game.hint is none
    and window.game.hints_taken == 0
}

test "a hint stops saying to turn here once the mote has walked off" {
  var window = Window(game_on([(:olivine, 0), (:garnet, 0), (:olivine, 8)]))
  expect window.press("llllt").contains("From here, press x 6 times.")
  expect window.press("hhh").contains("Follow the trail, and at its end press x 6 times.")
  expect window.game.hint?.trail == [Spot { x: 4, y: 18 }]
  expect window.press("lll").contains("From here, press x 6 times.")
}

test "a hint says which way to step when the mote's character hides the end of its trail" {
  // The mote starts in the upper half of a character. The only place to turn is the lower half.
  var ground = samples.bands([(:olivine, 0), (:olivine, 8)])
  for x in [1, 2] {
    ground.lay(Spot { x, y: 19 }, Grain { id: 2, mineral: :garnet, extinction: 0 })
  }

  var window = Window(samples.game_on_ground(ground), look: :stencil)
  expect window.press("llt").contains("Step down, and then press x 6 times.")
  window.look = :shaded
  expect window.press("j").contains("From here, press x 6 times.")
}

// Returns the keys that a screen tells the player to press now, if it does.
fn keys_advised(screen: Str) -> Text? {
  (lead, rest) = (try screen.lines().last()).cut_text("press ")
  step = match lead.trim() {
    "From here," => ""
    "Step left, and then" => "h"
    "Step down, and then" => "j"
    "Step up, and then" => "k"
    "Step right, and then" => "l"
    else => return none
  }

  [key, count, ..] = (try rest).words().list() else panic("it names no key")
  step + key.repeat(count.to_int() else panic("it gives no count"))
}

// Each turn has to be allowed, and to leave one fewer to make.
fn expect_good_advice(game: App, keys: Str) {
  (made, needed) = (game.crossing.turns, search.turn_count(best_way(game)))
  advised = keys.count("x") + keys.count("z")
  var window = Window(game)
  _ = window.press(keys)
  expect window.game.crossing.turns == made + advised
  expect search.turn_count(best_way(window.game)) == needed - advised
}

test "wherever the mote has wandered, a hint shows where to turn or says how, and wastes no turn" (
  seed: u8,
  whims: [Whim; 8],
) {
  set_time_limit(120s)
  var game = jumbled_game(seed)
  for whim in [Whim.walk_to_turn, :ask] + copy whims[..] {
    act(edit game, whim)
    frame = Window(game, look: :stencil).frame()
    if keys_advised(frame.text()) is some(keys) {
      expect_good_advice(game, keys)
    } else if game.hint is some(leg) and leg.turns is not none and not game.crossing.is_across() {
      expect screens.glyph_at(frame, screens.truth_of(game), leg.end()) == '*'
    }
  }
}
