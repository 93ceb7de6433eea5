fn cut_by_seed(rock: Rock, seed: Int) -> Slice {
  var rng = random.new(seed)
  cut(rock, edit rng)
}

test "a slice has glass down both sides, and solid rock between" (rock: Rock, seed: Int) {
  ground = cut_by_seed(rock, seed)
  for spot in slice.all_spots() {
    if spot.x < 2 or spot.x >= 76 { expect ground.grain_at(spot) is none }
    if 4 <= spot.x < 74 { expect ground.grain_at(spot) is not none }
  }
}

test "a slice has its rock's minerals, garnets and twins" {
  rock = each(Rock.all)
  ground = cut_by_seed(rock, each(0..3))
  grains = Set.of(slice.all_spots().filter_map(spot => ground.grain_at(spot))).keys()
  expect grains.count(grain => grain.mineral == :garnet) == rock.garnets
  expect grains.count(grain => grain.mineral == :plagioclase) == rock.twins * optics.stripe_count
  expect grains.all(grain => {
    grain.mineral is :garnet | :plagioclase or groundmass(rock).has(grain.mineral)
  })

  expect Set.of(grains.map(grain => (grain.id, grain.stripe))).size == grains.size
}

test "no step skips a stripe of a twin" (rock: Rock, seed: Int) {
  ground = cut_by_seed(rock, seed)
  for spot in slice.all_spots() {
    grain = ground.grain_at(spot) else continue
    for direction in [slice.Direction.right, :down] {
      beside = ground.grain_at(spot.neighbor(direction) else continue) else continue
      if beside.id == grain.id { expect (beside.stripe - grain.stripe).abs() <= 1 }
    }
  }
}
