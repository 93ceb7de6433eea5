// Works out the keys that cross a slice. The tests in src/ use this too, and it's here because a
// script can't import a .tests file.
import /src/app { App }
import /src/search
import /src/slice { Move, Pose }
import /src/slice_id { SliceId }

pub table key_for(move: Move) -> Str {
  :step(:left)             => "h"
  :step(:down)             => "j"
  :step(:up)               => "k"
  :step(:right)            => "l"
  :turn(:counterclockwise) => "z"
  :turn(:clockwise)        => "x"
}

// Returns the keys for a best way across from this pose.
pub fn winning_keys(slice_id: SliceId, from: Pose = slice.start) -> Text {
  ground = App.new(slice_id).crossing.ground
  way = search.way_across(ground, from) else panic("there's no way across")
  way.map(move => key_for(move)).join("")
}
