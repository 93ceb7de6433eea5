fn brightness(grain: Grain, angle: Angle) -> Int {
  color = grain_color(grain, angle)
  color.red + color.green + color.blue
}

test "a grain brightens at every notch from its dark angle to halfway to the next" {
  grain = Grain { id: each(0..3), mineral: each(Mineral.all), extinction: 0 }
  for angle in 0..9 {
    rise = brightness(grain, angle + 1) - brightness(grain, angle)
    expect if grain.mineral == :garnet { rise == 0 } else { rise > 0 }
  }
}

test "a twin shows its stripes even when they're equally lit" {
  var twin = Slice.bare()
  for spot in slice.all_spots() {
    twin.lay(spot, Grain { id: 0, mineral: :plagioclase, extinction: 0, stripe: spot.x % 2 })
  }

  // This angle is 7 notches from both stripes' dark angles.
  expect spot_color(twin, Spot { x: 0, y: 0 }, 11) != spot_color(twin, Spot { x: 1, y: 0 }, 11)
}
