// The color of each spot, as it's seen through the microscope.
import ./optics { Angle, Grain, Mineral, Offset }
import ./slice { Direction, Pose, Slice, Spot }

type Channel = Int where 0 <= it <= 255
type Percent = Int where 0 <= it <= 100
pub data Rgb { red: Channel, green: Channel, blue: Channel }

// How bright a color looks, from 0 to 255.
spec fn luma(color: Rgb) -> Int { (3 * color.red + 6 * color.green + color.blue) / 10 }

fn rgb(red: Channel, green: Channel, blue: Channel) -> Rgb { Rgb { red, green, blue } }

fn Rgb.faded(self, percent: Percent) -> Rgb {
  rgb(@red * percent / 100, @green * percent / 100, @blue * percent / 100)
}

pub const glass = rgb(12, 18, 38)

// Each mineral's colors at their brightest. A grain has one of the three.
table hues(mineral: Mineral) -> [Rgb; 3] {
  :quartz      => [rgb(236, 236, 232), rgb(196, 200, 208), rgb(240, 232, 196)]
  :plagioclase => [rgb(214, 226, 244), rgb(226, 230, 238), rgb(204, 218, 236)]
  :garnet      => [rgb(78, 4, 24), rgb(76, 2, 28), rgb(80, 6, 20)]
  :biotite     => [rgb(214, 130, 66), rgb(226, 124, 92), rgb(196, 142, 70)]
  :hornblende  => [rgb(96, 190, 104), rgb(142, 186, 70), rgb(72, 190, 150)]
  :augite      => [rgb(255, 204, 60), rgb(255, 160, 48), rgb(240, 222, 96)]
  :olivine     => [rgb(255, 100, 214), rgb(64, 186, 255), rgb(184, 132, 255)]
  :muscovite   => [rgb(92, 240, 232), rgb(255, 150, 176), rgb(170, 250, 170)]
  :calcite     => [rgb(255, 222, 204), rgb(246, 208, 222), rgb(216, 240, 212)]
}

// Whether a spot lies on one of the lines or flecks that help to tell the minerals apart.
fn is_marked(grain: Grain, spot: Spot) -> Bool {
  slant = if grain.id % 2 == 0 { spot.x + spot.y } else { spot.x + slice.height - spot.y }
  match grain.mineral {
    :quartz | :garnet => false
    :plagioclase => grain.stripe % 2 == 1
    :biotite | :muscovite => spot.y % 2 == 0
    :hornblende | :calcite => slant % 3 == 0
    :augite => spot.x % 3 == 0 or spot.y % 3 == 0
    :olivine => (spot.x * spot.x + 3 * spot.y * spot.y + spot.x * spot.y) % 7 == 1
  }
}

// The share of light that gets through, which is the square of the sine of twice the angle.
const transmission: [Percent; 10] = [0, 3, 12, 25, 41, 59, 75, 88, 97, 100]

// The true curve is smooth, but the player has to see where dim ends, so this one has a jump there.
fn glow(grain: Grain, angle: Angle) -> Percent {
  offset = grain.offset(angle)
  match grain.light(angle) {
    :dark => 4
    :dim => 20 - 4 * (grain.mineral.leeway - offset)
    :bright => 64 + transmission[offset] * 36 / 100
  }
}

pub fn grain_color(grain: Grain, angle: Angle) -> Rgb {
  claim if grain.light(angle) == :bright { luma(result) >= 90 } else { luma(result) <= 48 }

  hue = hues(grain.mineral)[grain.id % 3]
  if grain.mineral == :garnet { hue } else { hue.faded(glow(grain, angle)) }
}

// The grain's color halfway between two of its dark angles.
pub fn brightest_color(grain: Grain) -> Rgb {
  grain_color(grain, grain.dark_phase() + optics.quarter_turn / 2)
}

// An outline on two sides of each grain is enough to separate it from all of its neighbors.
fn is_on_outline(ground: Slice, spot: Spot, grain: Grain) -> Bool {
  is_other(ground, spot.neighbor(:right), grain) or is_other(ground, spot.neighbor(:down), grain)
}

fn is_other(ground: Slice, spot: Spot?, grain: Grain) -> Bool {
  spot is some(beside) and ground.grain_at(beside)?.id != grain.id
}

pub fn spot_color(ground: Slice, spot: Spot, angle: Angle) -> Rgb {
  // Whatever can be stood on is drawn clearly darker than whatever can't.
  claim if ground.can_stand(Pose { spot, angle }) { luma(result) <= 48 } else { luma(result) >= 70 }

  grain = ground.grain_at(spot) else return glass
  color = grain_color(grain, angle)
  is_outline = is_on_outline(ground, spot, grain)

  // Black grains would run together without a faint rim.
  if is_outline and grain.mineral == :garnet { return rgb(112, 12, 38) }
  if is_outline and grain.light(angle) == :dark { return rgb(22, 22, 26) }
  if is_outline {
    color.faded(80)
  } else if is_marked(grain, spot) {
    color.faded(88)
  } else {
    color
  }
}

pub proof fn a_quarter_turn_changes_no_color(ground: Slice, spot: Spot, angle: Angle) {
  claim spot_color(ground, spot, (angle + 18) % 72) == spot_color(ground, spot, angle)
}
