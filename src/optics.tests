// Returns a character for each notch of a quarter turn.
fn light_curve(grain: Grain) -> Text {
  var curve = ""
  for angle in 0..quarter_turn {
    curve.add(match grain.light(angle) {
      :dark => "_"
      :dim => "."
      :bright => "#"
    })
  }

  curve
}

test "a grain is dim on both sides of its dark angle" {
  expect light_curve(Grain { id: 0, mineral: :quartz, extinction: 5 }) == "##..._...#########"
  expect light_curve(Grain { id: 0, mineral: :olivine, extinction: 0 }) == "_..#############.."
  expect light_curve(Grain { id: 0, mineral: :calcite, extinction: 17 }) == ".###############._"
  expect light_curve(Grain { id: 0, mineral: :garnet, extinction: 3 }) == "__________________"
}

test "quartz stays dim the longest, and muscovite and calcite the shortest" {
  mineral = each(Mineral.all)
  expect light_curve(Grain { id: 0, mineral, extinction: 4 }) == match mineral {
    :quartz => "#..._...##########"
    :plagioclase | :biotite | :hornblende | :augite | :olivine => "##.._..###########"
    :muscovite | :calcite => "###._.############"
    :garnet => "__________________"
  }
}

test "the stage goes round in both directions" {
  expect turned(71, 1) == 0 and turned(0, -1) == 71
  expect full_turn * notch_degrees == 360
}

test "a twin's stripes go dark alternately, and no angle opens them all" {
  curves = List.filled_by(stripe_count, stripe => {
    light_curve(Grain { id: 0, mineral: :plagioclase, extinction: 2, stripe })
  })

  expect curves == [
    ".._..#############",
    "####.._..#########",
    "#.._..############",
    "#####.._..########",
    "##.._..###########",
    "######.._..#######",
    "###.._..##########",
    "#######.._..######",
  ]
}
