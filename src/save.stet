// What the game remembers from one sitting to the next.
import ./bests { Bests }
import ./notebook { Notebook }
import ./slice { Pose }
import ./slice_id { SliceId }

pub data Place { slice_id: SliceId, pose: Pose, turns: Size, hints: Size }

pub data Save { place: Place, notebook: Notebook, bests: Bests }
