// When the lion is free. Here and elsewhere, a cut lists the positions of the broken strands.
import ./net { End, Region, Strand, is_inside, region_count, with_knot }

pub spec fn are_joined(strands: [Strand], cut: [Int], one: End, other: End) -> Bool {
  any at in 0..strands.size { not cut.has(at) and strands[at].joins(one, other) }
}

pub spec fn is_path_from_lion(strands: [Strand], cut: [Int], path: [End]) -> Bool {
  path.size > 0
    and path[0] == :lion
    and every step in 1..path.size { are_joined(strands, cut, path[step - 1], path[step]) }
}

// A tether is an unbroken path that joins the lion to a stake.
pub spec fn is_tether(strands: [Strand], cut: [Int], path: [End]) -> Bool {
  is_path_from_lion(strands, cut, path) and path[path.size - 1] is :stake(_)
}

pub spec fn frees_lion(strands: [Strand], cut: [Int]) -> Bool {
  not any path: [End] { is_tether(strands, cut, path) }
}

pub spec fn is_cut_off(strands: [Strand], cut: [Int], region: Region) -> Bool {
  every at in 0..strands.size {
    if strands[at].leaves(region) { cut.has(at) }
  }
}

// Either answer comes with its reason: a tether, or the piece of net that he walks away in.
pub type Hold = tethered(List<End>) | loose(Region)

pub fn is_free(strands: [Strand], cut: [Int]) -> Bool {
  claim result == frees_lion(strands, cut)

  hold = find_hold(strands, cut)
  if hold is :loose(region) {
    prove every path: [End] { not is_tether(strands, cut, path) } by {
      no_path_leaves(strands, cut, region, path)
    }
  }

  hold is :loose(_)
}

// Spreads out from the lion, a knot at a time, until it meets a stake or runs out of rope.
pub fn find_hold(strands: [Strand], cut: [Int]) -> Hold {
  claim terminates
  claim never panics
  claim match result {
    :tethered(path) => is_tether(strands, cut, path)
    :loose(region) => is_cut_off(strands, cut, region)
  }

  var reached: Region = 0
  var paths = Map<End, List<End>>()
  paths[:lion] = [:lion]
  loop {
    decreases region_count - reached
    invariant paths.size <= reached + 1 and every _, path in paths { path.size <= reached + 1 }
    invariant every end: End {
      if is_inside(end, reached) {
        paths.get(end) is some(path)
          and is_path_from_lion(strands, cut, path)
          and path[path.size - 1] == end
      }
    }

    (inside, outside) = strand_leaving(strands, cut, reached) else return :loose(reached)
    var path = paths.get(inside) else panic("a knot was reached without a path")
    path.push(outside)
    :knot(knot) = outside else return :tethered(path)
    paths[outside] = path
    reached = with_knot(reached, knot)
  }
}

// The ends of an unbroken strand that leaves the region, with the inner one first.
fn strand_leaving(strands: [Strand], cut: [Int], region: Region) -> (End, End)? {
  claim if result is some((inside, outside)) {
    is_inside(inside, region)
      and not is_inside(outside, region)
      and are_joined(strands, cut, inside, outside)
  } else {
    is_cut_off(strands, cut, region)
  }

  for at, strand in strands {
    if cut.has(at) or not strand.leaves(region) { continue }
    return if is_inside(strand.from, region) {
      (strand.from, strand.to)
    } else {
      (strand.to, strand.from)
    }
  }

  none
}

// A path can't leave a region that's cut off, so it never gets to a stake.
pub proof fn no_path_leaves(strands: [Strand], cut: [Int], region: Region, path: [End]) {
  require is_cut_off(strands, cut, region)
  claim not is_tether(strands, cut, path)

  if is_path_from_lion(strands, cut, path) {
    prove every step in 0..path.size { is_inside(path[step], region) }
  }
}

pub proof fn more_cuts_free_him_too(strands: [Strand], cut: [Int], larger: [Int]) {
  require frees_lion(strands, cut)
  require every at in 0..strands.size {
    if cut.has(at) { larger.has(at) }
  }

  claim frees_lion(strands, larger)
}
