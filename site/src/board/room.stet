// Finds room among the tags for a figure to stand in.
import ../rules/net { End, Strand, ends_of }
import ./extent { extent_of }
import ./layout { Layout, Shape, tag_size }
import ./point { Point }

pub const mouse_size = Point(98.0, 42.0)
pub const trapper_size = Point(66.0, 76.0)

// A tag swells under the pointer, and has a ring round it when it's chalked.
const tag_rim = Point(10.0, 10.0)

// How much farther from a tag a figure will stand, to leave the knots and stakes in view.
const max_detour = 30.0

pub data Patch { center: Point, size: Point }

pub fn tag_patches(layout: Layout, strands: [Strand]) -> List<Patch> {
  List.filled_by(strands.size, at => Patch {
    center: layout.rope(strands, at).tag,
    size: tag_size(strands[at].need.count) + tag_rim * 2.0,
  })
}

fn end_patch(layout: Layout, end: End) -> Patch {
  Patch { center: layout.place(end), size: extent_of(end).body * 2.0 }
}

// Room beside a strand's tag, or on top of it if that's as near, and off the lion.
pub fn room_by_tag(
  layout: Layout,
  strands: [Strand],
  taken: [Patch],
  size: Point,
  at: Int,
) -> Patch {
  wish = layout.rope(strands, at).tag - Point(0.0, 1.0)
  ends = ends_of(strands).map(end => end_patch(layout, end))
  lion = end_patch(layout, :lion)
  near = find_room(layout.shape, taken + [lion], size, wish)
  tidy = find_room(layout.shape, taken + ends, size, wish)
  detour = (tidy.center - wish).length() - (near.center - wish).length()
  if detour <= max_detour { tidy } else { near }
}

// The patch of this size that's nearest to `wish`, wholly on the board and off all those taken.
// No woven net comes near to filling the board, but if one did, the figure would stay at `wish`.
pub fn find_room(shape: Shape, taken: [Patch], size: Point, wish: Point) -> Patch {
  barred = taken.map(patch => Patch { center: patch.center, size: patch.size + size })
  columns = stops(barred.map(patch => (patch.center.x, patch.size.x)), wish.x, size.x, shape.width)
  rows = stops(barred.map(patch => (patch.center.y, patch.size.y)), wish.y, size.y, shape.height)
  var best = wish, nearest = shape.width + shape.height
  for x in columns {
    for y in rows {
      center = Point(x, y)
      distance = (center - wish).length()
      if distance >= nearest { break }
      if not barred.any(patch => patch.surrounds(center)) { (best, nearest) = (center, distance) }
    }
  }

  Patch { center: best, size }
}

// Along either axis, the best place is in line with the wish, or up against a patch or the board's
// edge. These are all such places, from the nearest, given each patch's middle and length.
fn stops(spans: [(F64, F64)], wish: F64, size: F64, extent: F64) -> List<F64> {
  (low, high) = (size / 2.0, extent - size / 2.0)
  edges = spans.flat_map(((middle, length)) => [middle - length / 2.0, middle + length / 2.0])
  (edges + [wish, low, high]).filter(at => low <= at <= high).sorted_by(at => (at - wish).abs())
}

// Rounding mustn't put a point that's on the edge inside it.
fn Patch.surrounds(self, point: Point) -> Bool {
  (point.x - @center.x).abs() < @size.x / 2.0 - 0.01
    and (point.y - @center.y).abs() < @size.y / 2.0 - 0.01
}
