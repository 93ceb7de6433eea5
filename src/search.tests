import ./optics { Grain, Mineral, Phase }
import ./samples { bands }
import ./slice { start }

fn fewest_turns(ground: Slice) -> Size? {
  way = try way_across(ground, start)
  expect ground.is_way_across(start, way)
  turn_count(way)
}

test "bare glass is crossed in a straight line" {
  expect way_across(Slice.bare(), start) == List.filled(77, Move.step(:right))
}

test "the stage is turned the shorter way" {
  expect fewest_turns(bands([(:olivine, 5)])) == 3
  expect fewest_turns(bands([(:olivine, 14)])) == 2
}

test "grains that are never dim together are a wall, unless a garnet lies between" {
  expect fewest_turns(bands([(:olivine, 0), (:olivine, 4)])) == 2
  expect fewest_turns(bands([(:olivine, 0), (:olivine, 5)])) is none
  expect fewest_turns(bands([(:olivine, 0), (:garnet, 0), (:olivine, 5)])) == 3
}

// A plain model for bands. It keeps the fewest turns to stand on each band at each of the 72
// angles, and improves them until nothing changes.
fn modeled_turns(kinds: [(Mineral, Phase)]) -> Int? {
  never_reached = 1000
  last = kinds.size + 1
  var turns = List.filled(last + 1, List.filled(72, never_reached))
  turns[0][0] = 0
  loop {
    before = turns
    for band in 0..=last {
      for angle in 0..72 {
        if 0 < band < last {
          (mineral, extinction) = kinds[band - 1]
          if Grain { id: 0, mineral, extinction }.light(angle) == :bright { continue }
        }

        var best = turns[band][angle]
        for beside in [(angle + 1) % 72, (angle + 71) % 72] {
          best = min(best, turns[band][beside] + 1)
        }

        if band > 0 { best = min(best, turns[band - 1][angle]) }
        if band < last { best = min(best, turns[band + 1][angle]) }
        turns[band][angle] = best
      }
    }

    if turns == before {
      return turns[last].filter(count => count < never_reached).min()
    }
  }
}

type FewBands = List<(Mineral, Phase)> where it.size <= 6

test "the search agrees with a plain model" (kinds: FewBands) {
  expect fewest_turns(bands(kinds)) == modeled_turns(kinds)
}

test "a twin is a stair: a few steps, a turn, and a few steps more" {
  var stair = Slice.bare()
  for spot in slice.all_spots() {
    stripe = optics.Stripe.of(spot.x - 1) else continue
    stair.lay(spot, Grain { id: 0, mineral: :plagioclase, extinction: 16, stripe })
  }

  way = way_across(stair, start) else panic("a stair can be climbed")
  letters = way[..12].map(move => if move is :step(_) { "s" } else { "T" }).join("")
  expect letters == "sssTssTssTss" and turn_count(way) == 3
}
