// Turns a slice of rock into a puzzle, by choosing the angle at which each crystal goes dark.
import random { Rng }
import ./optics
import ./rock { Rock }
import ./search
import ./slice { Move, Slice, is_cut_off, leads_across, needs_turns, start, turns_in }

pub type Puzzle { pub readonly ground: Slice, pub readonly solution: List<Move> }
  // Nobody is given a slice that can't be crossed.
  claim @ground.can_stand(start) and leads_across(@ground, start, @solution)

  // No way across has fewer turns than the solution.
  claim needs_turns(@ground, start, turns_in(@solution))

// Returns none if there's no way across. The search's answer is also walked by the game's own
// rules, so that this holds even while a change to the search is unproved.
pub fn Puzzle.of(take ground: Slice) -> Puzzle? {
  claim if result is some(puzzle) { puzzle.ground == ground }
  claim if result is none { not ground.can_stand(start) or is_cut_off(ground, start) }

  if not ground.can_stand(start) { return none }
  solution = try search.way_across(ground, start)
  if not ground.is_way_across(start, solution) { panic("the search makes only allowed moves") }
  Puzzle { ground, solution }
}

// The fewest turns that can cross the slice.
pub fn Puzzle.par(self) -> Size { search.turn_count(@solution) }

// How far par may be from the rock's target, either way.
const par_tolerance = 2

// Tuning can get stuck far from the target, so a slice that misses it is thrown away for another.
pub fn generate(kind: Rock, edit rng: Rng) -> Puzzle {
  claim (turns_in(result.solution) - kind.target).abs() <= 2

  loop {
    puzzle = tuned_puzzle(kind, edit rng)
    if puzzle.turns_off_target(kind) <= par_tolerance { return puzzle }
  }
}

fn Puzzle.turns_off_target(self, kind: Rock) -> Int { (@par() - kind.target).abs() }

// How many times each crystal is offered a new angle.
const rounds = 10

// At first all of the crystals go dark together, which makes the slice easy to cross. They're then
// given random angles one by one, and a change is kept only if the puzzle is no worse for it.
fn tuned_puzzle(kind: Rock, edit rng: Rng) -> Puzzle {
  var best = easy_puzzle(kind, edit rng), ids = best.ground.crystal_ids()
  for _ in 0..rounds {
    rng.shuffle(edit ids)
    for id in ids {
      var ground = best.ground
      ground.set_extinction(id, rng.below(optics.quarter_turn))
      candidate = Puzzle.of(ground) else continue
      if merit(candidate, kind) >= merit(best, kind) { best = candidate }
    }
  }

  best
}

// Only twins that happen to line up from top to bottom could bar the way.
fn easy_puzzle(kind: Rock, edit rng: Rng) -> Puzzle {
  loop {
    if Puzzle.of(rock.cut(kind, edit rng)) is some(puzzle) { return puzzle }
  }
}

// A good puzzle takes as many turns as its rock calls for, and leads up a twin and over a garnet.
fn merit(puzzle: Puzzle, kind: Rock) -> Int {
  spots = puzzle.ground.spots_along(start, puzzle.solution)
  grains = Set.of(spots.filter_map(spot => puzzle.ground.grain_at(spot)))
  stripes = min(grains.count(grain => grain.mineral == :plagioclase), optics.stripe_count)
  rest = if grains.any(grain => grain.mineral == :garnet) { 3 } else { 0 }
  stripes + rest - puzzle.turns_off_target(kind)
}
