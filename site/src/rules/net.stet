// A net is a list of strands, which tie the lion to the stakes by way of knots.
import json { Json }
import ./need { Need }

pub const max_knots = 12
pub const max_stakes = 6

pub type KnotId = Int where 0 <= it < max_knots
pub type StakeId = Int where 0 <= it < max_stakes

// Something that a strand is tied to.
pub type End = lion | knot(KnotId) | stake(StakeId)

pub data Strand { from: End, to: End, need: Need }
pub Strand is Json

pub fn Strand.joins(self, one: End, other: End) -> Bool {
  (@from == one and @to == other) or (@from == other and @to == one)
}

// Everything that has a strand tied to it.
pub fn ends_of(strands: [Strand]) -> List<End> {
  var ends = List<End>()
  for end in strands.flat_map(strand => [strand.from, strand.to]) {
    if not ends.has(end) { ends.push(end) }
  }

  ends
}

// The lion and some of the knots, with a bit for each knot. No region has a stake in it.
pub type Region = u16 where it < region_count
pub const region_count = 1 << max_knots

pub fn is_inside(end: End, region: Region) -> Bool {
  match end {
    :lion => true
    :knot(knot) => (region >> knot) & 1 == 1
    :stake(_) => false
  }
}

pub fn with_knot(region: Region, knot: KnotId) -> Region {
  claim every end: End {
    is_inside(end, result) == (is_inside(end, region) or end == :knot(knot))
  }

  region | (u16(1) << knot)
}

pub fn Strand.leaves(self, region: Region) -> Bool {
  is_inside(@from, region) != is_inside(@to, region)
}
