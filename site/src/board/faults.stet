// Looks a layout over, for layout.tests and slow/every_net.stet. The page doesn't use it. It has
// its own measures, so that a slip in the layout's doesn't hide itself.
import ../rules/net { End, Strand, ends_of }
import ../words { end_name }
import ./layout { Layout, Rope, tag_size }
import ./point { Point }

fn side_of(rope: Rope, point: Point) -> F64 {
  (line, offset) = (rope.to - rope.from, point - rope.from)
  line.x * offset.y - line.y * offset.x
}

fn straddles(one: Rope, other: Rope) -> Bool {
  side_of(one, other.from) * side_of(one, other.to) < -1.0
}

fn is_within(point: Point, center: Point, size: Point) -> Bool {
  (point.x - center.x).abs() < size.x / 2.0 and (point.y - center.y).abs() < size.y / 2.0
}

// A shape is everything within `rim` of a box.
data Outline { center: Point, half: Point = Point {}, rim: F64 = 0.0 }

// These sizes are of what views/ropes.stet and views/board.stet draw, with their dark edges.
const knot_width = 26.0

// Tar drips this far from the middle of a rope, and a frayed end curls no farther.
const rope_rim = 29.0

table outline(end: End, center: Point) -> Outline {
  :lion     | _ => Outline { center, rim: 98.0 }
  :knot(_)  | _ => Outline { center, rim: knot_width / 2.0 }
  :stake(_) | _ => Outline { center, half: Point(25.0, 30.0) }
}

fn gap_between(one: Outline, other: Outline) -> F64 {
  (offset, half) = (one.center - other.center, one.half + other.half)
  Point(max(offset.x.abs() - half.x, 0.0), max(offset.y.abs() - half.y, 0.0)).length()
    - one.rim
    - other.rim
}

// A rope that misses a box is nearest to it at one of the box's corners, or at an end of its own.
fn is_near_rope(shape: Outline, rope: Rope, gap: F64) -> Bool {
  (half, flipped) = (shape.half, Point(shape.half.x, -shape.half.y))
  spots = [Point {}, half, flipped, half * -1.0, flipped * -1.0].map(
    offset => (shape.center + offset).nearest_on(rope.from, rope.to)
  )
  (spots + [rope.from, rope.to]).any(
    center => gap_between(shape, Outline { center, rim: rope_rim }) < gap
  )
}

// The lion, each knot and each stake should be half a knot's width clear of one another, and of
// every rope that isn't tied to them. A knot or a stake should be as clear of that rope's tag.
fn false_ties(layout: Layout, strands: [Strand]) -> List<Text> {
  (ends, gap) = (ends_of(strands), knot_width / 2.0)
  var found = List<Text>()
  for index, end in ends {
    shape = outline(end, layout.place(end))
    for other in ends[..index] {
      if gap_between(shape, outline(other, layout.place(other))) < gap {
        found.push("{end_name(end)} is against {end_name(other)}")
      }
    }

    for at, strand in strands {
      if strand.from == end or strand.to == end { continue }
      rope = layout.rope(strands, at)
      if is_near_rope(shape, rope, gap) { found.push("{end_name(end)} is against rope {at}") }
      tag = Outline { center: rope.tag, half: tag_size(strand.need.count) / 2.0 }
      if end is not :lion and gap_between(shape, tag) < gap {
        found.push("{end_name(end)} is against tag {at}")
      }
    }
  }

  found
}

// Whatever would make the picture hard to read, or suggest a net other than the real one.
pub fn faults_in(layout: Layout, strands: [Strand]) -> List<Text> {
  board = Point(layout.shape.width, layout.shape.height)
  var found = List<Text>()
  for at, strand in strands {
    (rope, size) = (layout.rope(strands, at), tag_size(strand.need.count))
    if not is_within(rope.tag, board / 2.0, board - size) {
      found.push("tag {at} is off the board")
    }

    if ends_of(strands).any(end => is_within(layout.place(end), rope.tag, size)) {
      found.push("tag {at} hides a knot")
    }

    for passing in 0..strands.size {
      line = layout.rope(strands, passing)
      if passing != at and is_within(rope.tag.nearest_on(line.from, line.to), rope.tag, size) {
        found.push("tag {at} lies on rope {passing}")
      }
    }

    for earlier in 0..at {
      other = layout.rope(strands, earlier)
      if is_within(rope.tag, other.tag, size + tag_size(strands[earlier].need.count)) {
        found.push("tags {earlier} and {at} overlap")
      }

      if straddles(rope, other) and straddles(other, rope) {
        found.push("ropes {earlier} and {at} cross")
      }
    }
  }

  found + false_ties(layout, strands)
}
