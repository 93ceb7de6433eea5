// The player's record of the minerals. A grain is studied by standing on it while it's fully dark.
import bytes { Bytes }
import ./optics { Angle, Grain, Mineral }
import ./slice_id { SliceId }

pub const grains_to_recognize = 2

// One crystal of one slice of one seed. All the stripes of a twin are the same specimen.
pub data Specimen { slice_id: SliceId, id: Size, mineral: Mineral }

fn specimen_of(slice_id: SliceId, grain: Grain) -> Specimen {
  Specimen { slice_id, id: grain.id, mineral: grain.mineral }
}

// It's a set, so no crystal is counted twice.
pub type Notebook { pub readonly specimens: Set<Specimen> = Set() }

pub Notebook is Bytes

pub fn Notebook.new() -> Notebook { Notebook {} }

pub fn Notebook.grains_studied(self, mineral: Mineral) -> Size {
  // The page has no sketch of a mineral that hasn't been studied.
  claim (result > 0) == any specimen in @specimens { specimen.mineral == mineral }

  @specimens.count(specimen => specimen.mineral == mineral)
}

pub fn Notebook.recognizes(self, mineral: Mineral) -> Bool {
  claim result == (@specimens.count(specimen => specimen.mineral == mineral) >= 2)

  @grains_studied(mineral) >= grains_to_recognize
}

pub fn Notebook.recognized_count(self) -> Size {
  Mineral.all.count(mineral => @recognizes(mineral))
}

// Whether this grain's crystal has been sketched, and its mineral has no name yet.
pub fn Notebook.has_unnamed_sketch(self, slice_id: SliceId, grain: Grain) -> Bool {
  @specimens.has(specimen_of(slice_id, grain)) and not @recognizes(grain.mineral)
}

// Call this with the grain underfoot. Returns whether it's a new entry.
pub fn Notebook.observe(edit self, slice_id: SliceId, grain: Grain, angle: Angle) -> Bool {
  spec seen = Specimen { slice_id, id: grain.id, mineral: grain.mineral }
  claim result == (grain.light(angle) == :dark and not (old @specimens).has(seen))
  claim if not result { identical(self, old self) }
  claim every other: Specimen {
    @specimens.has(other) == ((old @specimens).has(other) or result and other == seen)
  }

  // Nothing that has been learned is forgotten.
  claim every mineral: Mineral {
    if (old self).recognizes(mineral) { @recognizes(mineral) }
  }

  grain.light(angle) == :dark and @specimens.add(specimen_of(slice_id, grain))
}

pub fn Notebook.merge(edit self, other: Notebook) { @specimens.add_all(other.specimens) }

pub table field_note(mineral: Mineral) -> Str {
  :quartz      => "Clear white or gray, with no lines. Slow to brighten, so it's kind."
  :plagioclase => "A striped twin, and a stair: walk two stripes, turn a notch, repeat."
  :garnet      => "Round and wine dark at every angle. Rest here, and turn as you like."
  :biotite     => "Brown mica, in long flakes that are ruled like a page."
  :hornblende  => "Green blades, crossed by slanting cracks."
  :augite      => "Blocks of yellow and orange, with cracks that meet squarely."
  :olivine     => "Loud pink, blue or violet, and peppered with flecks."
  :muscovite   => "Ruled mica in candy colors. It flares up within two notches."
  :calcite     => "Pearly pastels with slanting lines. Dark only for a moment."
}
