// How much room the lion, a knot and a stake each take. Every size here is a half size: the step
// from an end's place to a corner of a box round it. A change to `picture` or `for_tags` moves the
// knots, and calls for a run of slow/every_net.stet.
//
// There are three boxes, since each keeps off something different.
//
// - `picture` keeps off whatever would look tied to the end, and so it has to be generous. No part
//   of the drawing is farther away than its corner, not even a stake's patch of earth or the
//   outside of the lion's noose. His noose is round, so it bulges past the sides of his box.
// - `for_tags` is what a tag is nudged off while the net settles. A tag keeps layout.stet's `gap`
//   clear of it as well, so a knot's and a stake's can be smaller than their pictures. The lion's
//   is larger, since here it's the sides that count, and with that gap they come close to his
//   noose.
// - `body` is what the mouse and the trapper would rather not hide: the lion without his noose, a
//   knot without its dark edge, and a stake's post. They may stand on the rest.
import ../rules/net { End }
import ./point { Point }

pub table Extent | picture: Point    | for_tags: Point   | body: Point {
  lion           | Point(70.0, 70.0) | Point(80.0, 80.0) | Point(75.0, 75.0)
  knot           | Point(13.0, 13.0) | Point(10.0, 10.0) | Point(12.0, 12.0)
  stake          | Point(25.0, 30.0) | Point(18.0, 24.0) | Point(15.0, 25.0)
}

pub table extent_of(end: End) -> Extent {
  :lion     => :lion
  :knot(_)  => :knot
  :stake(_) => :stake
}
