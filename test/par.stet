// Makes each kind of rock from several seeds, and checks that the usual par is the rock's target,
// and that none is more than 2 from it. This prints the numbers in README.md, in a few minutes:
//
//     stet build test/par.stet -o tmp/par && tmp/par 1000
import cores
import /src/app { App }
import /src/rock { Rock }
import /src/slice_id { SliceId }

const usual_seed_count = 7

fn main() {
  seed_count = Env.args().first()?.to_int() else usual_seed_count
  seeds = List.filled_by(seed_count, seed => seed)
  for index, kind in Rock.all {
    pars = cores.map(seeds, seed => App.new(SliceId(seed, index + 1)).crossing.par).sorted()
    (lowest, median, highest) = (pars[0], pars[seed_count / 2], pars[seed_count - 1])
    exact = pars.count(par => par == kind.target)
    Console.print("{kind.title}: {lowest} to {highest}, and {exact} at exactly {kind.target}")
    if lowest < kind.target - 2 or highest > kind.target + 2 { panic("a par is off its target") }
    if median != kind.target { panic("the median par is {median}") }
  }
}
