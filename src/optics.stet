// How much light a grain lets through between crossed polarizers, at each angle of the stage.

// The stage turns in notches.
pub const notch_degrees = 5
pub const quarter_turn = 18
pub const full_turn = 72

pub type Angle = Int where 0 <= it < full_turn

// An angle within a quarter turn, which is all that the light depends on.
pub type Phase = Int where 0 <= it < quarter_turn

// How many notches the stage is from the nearest angle at which a grain is dark.
pub type Offset = Int where 0 <= it <= quarter_turn / 2

// `leeway` is the largest offset at which the mineral is still dim. Those that shine more strongly
// have less.
pub table Mineral | leeway: Offset {
  quartz          | 3
  plagioclase     | 2
  garnet          | 0
  biotite         | 2
  hornblende      | 2
  augite          | 2
  olivine         | 2
  muscovite       | 1
  calcite         | 1
}

pub type Light = dark | dim | bright

pub const stripe_count = 8
pub type Stripe = Int where 0 <= it < stripe_count

// A grain, or one stripe of a twin crystal. `id` tells the crystals of one slice apart, and
// `extinction` is where the first stripe goes dark. A crystal that isn't a twin has just that one.
pub data Grain { id: Size, mineral: Mineral, extinction: Phase, stripe: Stripe = 0 }

// How many notches apart a twin's odd and even stripes go dark.
const twin_gap = 4

// Each pair of stripes goes dark a notch after the pair before. Without that, the one angle at
// which both sets are dim would open the whole twin, and it wouldn't be a stair.
pub fn Grain.dark_phase(self) -> Phase {
  (@extinction + @stripe % 2 * twin_gap + @stripe / 2) % quarter_turn
}

// Returns the angle after turning by `notches`, where clockwise is positive.
pub fn turned(angle: Angle, notches: Int) -> Angle { (angle + notches).floor_mod(full_turn) }

pub fn Grain.offset(self, angle: Angle) -> Offset {
  // Garnet bends light alike in every direction, so every angle is a dark one.
  if @mineral == :garnet { return 0 }

  past = (angle - @dark_phase()).floor_mod(quarter_turn)
  min(past, quarter_turn - past)
}

pub fn Grain.light(self, angle: Angle) -> Light {
  offset = @offset(angle)
  if offset == 0 { :dark } else if offset <= @mineral.leeway { :dim } else { :bright }
}

// The claims spell out their numbers, so that they also check the constants above.
pub proof fn a_quarter_turn_changes_no_light(grain: Grain, angle: Angle) {
  claim grain.light((angle + 18) % 72) == grain.light(angle)
}

pub proof fn garnet_is_always_dark(grain: Grain, angle: Angle) {
  claim if grain.mineral == :garnet { grain.light(angle) == :dark }
}

// Of the 72 angles, that's exactly four, a quarter turn apart.
pub proof fn other_grains_go_dark_four_times(grain: Grain, angle: Angle) {
  require grain.mineral != :garnet

  spec first = grain.dark_phase()
  claim (grain.light(angle) == :dark)
    == (angle == first or angle == first + 18 or angle == first + 36 or angle == first + 54)
}

// How far from dark a mineral stays dim, as README.md gives it.
spec fn dim_degrees(mineral: Mineral) -> Int {
  if mineral == :quartz { 15 } else if mineral is :muscovite | :calcite { 5 } else { 10 }
}

// The dark angles are listed from -90° to 360°, so that the nearest is always among them.
pub proof fn a_grain_is_bright_unless_near_dark(grain: Grain, angle: Angle) {
  require grain.mineral != :garnet

  spec past_first = (angle - grain.dark_phase()) * notch_degrees
  claim (grain.light(angle) == :bright) == every dark in [-90, 0, 90, 180, 270, 360] {
    (past_first - dark).abs() > dim_degrees(grain.mineral)
  }
}

spec fn is_open(twin: Grain, stripe: Stripe, angle: Angle) -> Bool {
  Grain { ..twin, stripe }.light(angle) != :bright
}

// Each stripe leads to the next, but no angle opens five in a row, so the stage has to be turned.
pub proof fn a_twin_is_a_stair(twin: Grain, stripe: Stripe) {
  require twin.mineral == :plagioclase

  claim if stripe < 7 {
    any angle: Angle {
      is_open(twin, stripe, angle) and is_open(twin, stripe + 1, angle)
    }
  }

  claim if stripe < 4 {
    every angle: Angle {
      any ahead in 0..5 { not is_open(twin, stripe + ahead, angle) }
    }
  }

  // Both stripes are dim halfway between their dark angles.
  spec between = (twin.extinction + 2 + (stripe + 1) / 2) % 18
  prove if stripe < 7 {
    is_open(twin, stripe, between) and is_open(twin, stripe + 1, between)
  }
}
