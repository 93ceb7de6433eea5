// The kinds of rock, and how a slice of one is laid out in grains.
import math { pi, tau }
import random { Rng }
import ./optics { Grain, Mineral, Stripe }
import ./slice { Slice, Spot, height, width }

// These are in the order that they're played. `grain_size` is in spots, and `target` is the par
// that a slice of it should have.
pub table Rock | title: Str      | grain_size: Int | garnets: Size | twins: Size | target: Size {
  gneiss       | "Garnet gneiss" | 11              | 2             | 1           | 8
  granite      | "Granite"       | 9               | 1             | 3           | 14
  gabbro       | "Gabbro"        | 8               | 1             | 4           | 20
  schist       | "Mica schist"   | 8               | 4             | 1           | 26
  peridotite   | "Peridotite"    | 7               | 2             | 1           | 34
  marble       | "Skarn marble"  | 6               | 3             | 2           | 42
}

// The minerals that fill the space between the larger crystals. A common one is listed more often.
table groundmass(rock: Rock) -> [Mineral; 5] {
  :gneiss     => [:quartz, :quartz, :biotite, :hornblende, :hornblende]
  :granite    => [:quartz, :quartz, :biotite, :biotite, :muscovite]
  :gabbro     => [:augite, :augite, :olivine, :olivine, :hornblende]
  :schist     => [:muscovite, :muscovite, :biotite, :biotite, :quartz]
  :peridotite => [:olivine, :olivine, :olivine, :olivine, :augite]
  :marble     => [:calcite, :calcite, :calcite, :augite, :quartz]
}

// The large crystals are spread over this many strips, from left to right.
const lane_count = 4
const glass_margin = 2

// Where a crystal began to grow, and the direction of its length in radians.
data Nucleus { grain: Grain, x: F64, y: F64, tilt: F64 }

// Returns how far a point is along the crystal's length, and how far across it.
fn Nucleus.measure(self, x: F64, y: F64) -> (F64, F64) {
  (dx, dy) = (x - @x, y - @y)
  (dx * @tilt.cos() + dy * @tilt.sin(), dy * @tilt.cos() - dx * @tilt.sin())
}

// The crystal that would reach a point first gets it. Micas and hornblende grow long and thin.
fn Nucleus.time_to_reach(self, x: F64, y: F64) -> F64 {
  stretch = if @grain.mineral is :biotite | :muscovite | :hornblende { 1.7 } else { 1.1 }
  (along, across) = @measure(x, y)
  (along / stretch).powi(2) + (across * stretch).powi(2)
}

// Returns a slice with glass down both sides. Every crystal in it has its extinction at 0.
pub fn cut(rock: Rock, edit rng: Rng) -> Slice {
  var ground = Slice.bare()
  nuclei = scatter(rock, edit rng)
  grow_groundmass(edit ground, nuclei, edit rng)
  grow_large_crystals(edit ground, rock, nuclei.size, edit rng)
  ground
}

// A lane has at most one twin and one garnet, which are too far apart to touch.
fn grow_large_crystals(edit ground: Slice, rock: Rock, first_id: Size, edit rng: Rng) {
  lanes = List.filled_by(lane_count, lane => lane)
  (twin_lanes, garnet_lanes) = (rng.sample(lanes, rock.twins), rng.sample(lanes, rock.garnets))
  for lane in lanes {
    x = F64(width) / 2.0 + (F64(lane) - 1.5) * 17.0
    twin_row = rng.between(8, height - 9)
    garnet_row = if twin_row < height / 2 { twin_row + 14 } else { twin_row - 14 }
    if twin_lanes.has(lane) {
      grain = Grain { id: first_id + 2 * lane, mineral: :plagioclase, extinction: 0 }
      grow_twin(edit ground, Nucleus { grain, x, y: F64(twin_row), tilt: rng.float() * tau })
    }

    if garnet_lanes.has(lane) {
      grain = Grain { id: first_id + 2 * lane + 1, mineral: :garnet, extinction: 0 }
      grow_garnet(edit ground, Nucleus { grain, x, y: F64(garnet_row), tilt: rng.float() * pi })
    }
  }
}

// Puts one nucleus somewhere in each square of a grid, so that the grains are of about one size.
fn scatter(rock: Rock, edit rng: Rng) -> List<Nucleus> {
  var nuclei = List<Nucleus>()
  size = rock.grain_size
  minerals = groundmass(rock)
  for row in 0..height.ceil_div(size) {
    for column in 0..width.ceil_div(size) {
      mineral = minerals[rng.below(minerals.size)]
      nuclei.push(Nucleus {
        grain: Grain { id: nuclei.size, mineral, extinction: 0 },
        x: (F64(column) + rng.float() * 0.9) * F64(size),
        y: (F64(row) + rng.float() * 0.9) * F64(size),
        // Pressure has lined up the grains of a schist.
        tilt: if rock == :schist { rng.float() * 0.4 - 0.7 } else { rng.float() * pi },
      })
    }
  }

  nuclei
}

fn grow_groundmass(edit ground: Slice, nuclei: [Nucleus], edit rng: Rng) {
  (left_wave, right_wave) = (rng.float() * tau, rng.float() * tau)
  for y in 0..height {
    for x in margin(y, left_wave)..width - margin(y, right_wave) {
      first = nuclei.min_by(nucleus => nucleus.time_to_reach(F64(x), F64(y)))
        else panic("every rock has grains")
      ground.lay(Spot { x, y }, first.grain)
    }
  }
}

// The width of the glass beside a row. It varies, since a slice has ragged edges.
fn margin(y: Int, wave: F64) -> Int {
  glass_margin + (1.5 + 1.4 * (F64(y) / 4.0 + wave).sin()).to_int_clamped(0, 2)
}

// A garnet is a hexagon, which is where three crossing bands overlap.
fn grow_garnet(edit ground: Slice, nucleus: Nucleus) {
  for spot in slice.all_spots() {
    is_inside = [0.0, pi / 3.0, -pi / 3.0].all(corner => {
      (along, _) =
        Nucleus { ..nucleus, tilt: nucleus.tilt + corner }.measure(F64(spot.x), F64(spot.y))
      along.abs() < 3.4
    })

    if is_inside { ground.lay(spot, nucleus.grain) }
  }
}

// A twin is a slab with stripes across it. Each is two spots wide, so that no step can skip one.
fn grow_twin(edit ground: Slice, nucleus: Nucleus) {
  for spot in slice.all_spots() {
    (along, across) = nucleus.measure(F64(spot.x), F64(spot.y))
    from_middle = (along / 2.0).floor().to_int() else panic("a slice is small")
    stripe = Stripe.of(from_middle + optics.stripe_count / 2) else continue
    if across.abs() < 4.0 { ground.lay(spot, Grain { ..nucleus.grain, stripe }) }
  }
}
