import ./bests { Score }
import ./optics { Grain }

// What a game may find. The ranges are small, so that two games often find the same.
type Few = Int where 1 <= it <= 3
type Find = crystal(seed: Few, id: Few) | crossing(seed: Few, turns: Few, hints: Few)

fn game_with(finds: [Find], seed: Int = 7) -> Save {
  place = Place { slice_id: SliceId(seed, 1), pose: slice.start, turns: 0, hints: 0 }
  var game = Save { place, notebook: Notebook.new(), bests: Bests.new() }
  for find in finds {
    match find {
      :crystal(from, id) => {
        _ = game.notebook.observe(
          SliceId(from, 1),
          Grain { id, mineral: :quartz, extinction: 0 },
          0,
        )
      }
      :crossing(from, turns, hints) =>
        game.bests.record(SliceId(from, 1), Score { par: 1, turns, hints })
    }
  }

  game
}

test "two games that save in turn leave all that one would have, at the last one's place" (
  first: List<Find>,
  second: List<Find>,
) {
  contents = updated(encode(game_with(first, 1)), game_with(second, 2)) else panic("it's whole")
  expect decode(contents) == game_with(first + second, 2)
}

test "a file that's cut short, added to or changed in any bit is damaged, and isn't replaced" {
  game = game_with([:crystal(1, 2), :crossing(1, 3, 2)])
  whole = encode(game)
  var damaged: List<List<u8>> = [concat(["hello"]), whole + [0], List.filled(4, u8(0))]
  for at in 0..whole.size {
    damaged.push(copy whole[..at])
    for bit in 0..8 {
      var changed = whole
      changed[at] ^= u8(1 << bit)
      damaged.push(changed)
    }
  }

  for contents in damaged { expect updated(contents, game) is none }
}
