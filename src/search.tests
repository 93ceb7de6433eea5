import ./app { App }
import ./optics { Angle, Grain, Mineral, Phase }
import ./rock { Rock }
import ./samples { bands, jumbled }
import ./slice { Column, Row, Spot, start }
import ./slice_id { SliceId }

fn fewest_turns(ground: Slice, from: Pose = start) -> Size? {
  way = try way_across(ground, from)
  expect ground.is_way_across(from, way)
  turn_count(way)
}

test "bare glass is crossed in a straight line" {
  expect way_across(Slice.bare(), start) == List.filled(77, Move.step(:right))
}

test "the stage is turned the shorter way" {
  expect fewest_turns(bands([(:olivine, 5)])) == 3
  expect fewest_turns(bands([(:olivine, 14)])) == 2
}

test "grains that are never dim together are a wall, unless a garnet lies between" {
  expect fewest_turns(bands([(:olivine, 0), (:olivine, 4)])) == 2
  expect fewest_turns(bands([(:olivine, 0), (:olivine, 5)])) is none
  expect fewest_turns(bands([(:olivine, 0), (:garnet, 0), (:olivine, 5)])) == 3
}

// A plain model for bands. It keeps the fewest turns to stand on each band at each of the 72
// angles, and improves them until nothing changes.
fn modeled_turns(kinds: [(Mineral, Phase)]) -> Int? {
  never_reached = 1000
  last = kinds.size + 1
  var turns = List.filled(last + 1, List.filled(72, never_reached))
  turns[0][0] = 0
  loop {
    before = turns
    for band in 0..=last {
      for angle in 0..72 {
        if 0 < band < last {
          (mineral, extinction) = kinds[band - 1]
          if Grain { id: 0, mineral, extinction }.light(angle) == :bright { continue }
        }

        var best = turns[band][angle]
        for beside in [(angle + 1) % 72, (angle + 71) % 72] {
          best = min(best, turns[band][beside] + 1)
        }

        if band > 0 { best = min(best, turns[band - 1][angle]) }
        if band < last { best = min(best, turns[band + 1][angle]) }
        turns[band][angle] = best
      }
    }

    if turns == before {
      return turns[last].filter(count => count < never_reached).min()
    }
  }
}

type FewBands = List<(Mineral, Phase)> where it.size <= 6

test "the search agrees with a plain model" (kinds: FewBands) {
  expect fewest_turns(bands(kinds)) == modeled_turns(kinds)
}

test "a twin is a stair: a few steps, a turn, and a few steps more" {
  var stair = Slice.bare()
  for spot in slice.all_spots() {
    stripe = optics.Stripe.of(spot.x - 1) else continue
    stair.lay(spot, Grain { id: 0, mineral: :plagioclase, extinction: 16, stripe })
  }

  way = way_across(stair, start) else panic("a stair can be climbed")
  letters = way[..12].map(move => if move is :step(_) { "s" } else { "T" }).join("")
  expect letters == "sssTssTssTss" and turn_count(way) == 3
}

// A plain model for any slice. It keeps the fewest turns to each spot at each of the 72 angles, and
// looks again from any that has improved. It makes its own moves, and shares only the light.
fn modeled_turns_on(ground: Slice, from: Pose) -> Int? {
  var turns = Map.of_pairs([(from, 0)]), improved = Deque<Pose>()
  improved.push_back(from)
  while improved.pop_front() is some(pose) {
    for (dx, dy, notches) in [(1, 0, 0), (-1, 0, 0), (0, 1, 0), (0, -1, 0), (0, 0, 1), (0, 0, -1)] {
      x = Column.of(pose.spot.x + dx) else continue
      y = Row.of(pose.spot.y + dy) else continue
      next = Pose { spot: Spot { x, y }, angle: (pose.angle + notches + 72) % 72 }
      if ground.grain_at(next.spot)?.light(next.angle) == :bright { continue }
      count = (turns.get(pose) else panic("it was reached")) + notches.abs()
      if turns.get(next) is some(known) and known <= count { continue }
      turns[next] = count
      if notches == 0 { improved.push_front(next) } else { improved.push_back(next) }
    }
  }

  turns.filter_map((pose, count) => if pose.spot.x == 77 { count } else { none }).min()
}

test "par is the model's on real slices that can't be crossed without going back" {
  set_time_limit(120s)
  crossing = App.new(SliceId(7, each(5, 6))).crossing
  expect crossing.par == modeled_turns_on(crossing.ground, start)
  expect way_across(crossing.ground, start) is some(way) and way.has(:step(:left))
}

test "the search agrees with the model from the middle of a slice, which may have no way across" {
  set_time_limit(120s)
  ground = jumbled(each(Rock.all), 5)
  spot = Spot { x: each(30, 66), y: 9 }
  angle: Angle = 36 + (ground.grain_at(spot)?.dark_phase() else 0)
  expect fewest_turns(ground, Pose { spot, angle })
    == modeled_turns_on(ground, Pose { spot, angle })
}

// Each character is a spot, and the map is laid with its S on the start. A letter from a to r is
// calcite that goes dark at that notch. Two kinds of calcite that are never dim together make a
// wall, which fills the rest of the map's columns.
fn maze(map: [Str]) -> Slice {
  var ground = Slice.bare()
  top = start.spot.y - (map.find_where(line => line.starts_with("S")) else panic("it has a start"))
  for spot in slice.all_spots() {
    if spot.x >= map[0].size { continue }
    letter = map.get(spot.y - top)?.get(spot.x) else '#'
    if letter is 'S' | '.' { continue }
    extinction = if letter == '#' { 6 + (spot.x + spot.y) % 2 * 6 } else { Int(letter - 'a') }
    ground.lay(spot, Grain { id: spot.index(), mineral: :calcite, extinction })
  }

  ground
}

test "the search goes in every direction, and takes a long way round to save a turn" {
  ground = maze([
    "####aaaaaa",
    "####a#####",
    "####aaaa##",
    "#######a##",
    "Saacccca##",
    "##a####a##",
    "##aaaaaa##",
  ])

  way = way_across(ground, start) else panic("the maze has a way")
  expect turn_count(way) == 0 and ground.is_way_across(start, way)
  expect Direction.all.all(direction => way.has(:step(direction)))
}
