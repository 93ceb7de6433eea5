// What tells the slices of every game apart.
import ./rock { Rock }

// The command line takes this type too, so any slice that's played can be asked for again.
const last_slice = 4_000_000_000
pub type SliceNumber = Int where 1 <= it <= last_slice

pub data SliceId { seed: Int, number: SliceNumber }

pub fn SliceId.new(seed: Int, number: SliceNumber) -> SliceId { SliceId { seed, number } }

// After the last kind of rock, they come round again in new slices.
pub fn SliceId.rock(self) -> Rock { Rock.all[(@number - 1) % Rock.all.size] }

pub fn SliceId.next(self) -> SliceId {
  SliceId { ..self, number: if @number == last_slice { 1 } else { @number + 1 } }
}
