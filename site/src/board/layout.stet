// Where everything lies on the board. The net starts as an even web, and then its knots are nudged
// about until every tag has room.
import math { tau }
import random { Rng }
import ../rules/need { Count }
import ../rules/net { End, Strand, max_knots }
import ./extent { extent_of }
import ./point { Point }

pub table Shape | width: F64 | height: F64 {
  wide          | 1160.0     | 900.0
  tall          | 800.0      | 1080.0
}

// The strands that hold the lion start from a noose of this radius.
pub const noose_radius = 92.0

// Half a knot's width. Things that are any nearer than this look as if they're tied together.
const least_clearance = 13.0

// How far a rope's drips of tar or its frayed ends reach from its line.
const rope_reach = 29.0

const margin = 34.0
const gap = 8.0
const shake_span = 120.0
const max_rounds = 90
const even_tries = 8
const max_tries = 200

pub fn tag_size(count: Count) -> Point { Point(max(62.0, 16.0 + 34.0 * F64(count)), 68.0) }

pub data Rope { from: Point, to: Point, tag: Point }

pub type Layout {
  pub readonly shape: Shape,
  // The lion's place, then the knots', then the stakes'.
  places: List<Point>,
  // How far along each strand its tag hangs.
  shares: List<F64>,
}

fn index_of(end: End) -> Int {
  match end {
    :lion => 0
    :knot(knot) => 1 + knot
    :stake(stake) => 1 + max_knots + stake
  }
}

// Nudging sometimes tangles a crowded net, or pushes a knot up against something that it isn't tied
// to. Then the net is spread out again at another angle. A few nets jam at every angle, so after
// the first tries the web is shaken out of true as well.
pub fn Layout.new(strands: [Strand], sides: Int, shape: Shape, seed: Int) -> Layout {
  var rng = random.new(seed)
  var tries = 0
  loop {
    places = even_web(sides, shape, edit rng)
    var layout = Layout { shape, places, shares: List.filled(strands.size, 0.5) }
    if tries >= even_tries { layout.shake(strands, edit rng) }
    has_room = layout.settle(strands)
    is_clear = has_room and not layout.is_tangled(strands) and not layout.has_false_tie(strands)
    tries += 1
    if is_clear or tries == max_tries { return layout }
  }
}

fn Layout.shake(edit self, strands: [Strand], edit rng: Rng) {
  for end in net.ends_of(strands) {
    @move_end(end, Point(rng.float() - 0.5, rng.float() - 0.5) * shake_span)
  }
}

// Returns whether the tags came to rest.
fn Layout.settle(edit self, strands: [Strand]) -> Bool {
  ends = net.ends_of(strands)
  for _ in 0..max_rounds {
    var crowding = 0.0
    for at in 0..strands.size { crowding = max(crowding, @make_room(strands, ends, at)) }
    if crowding < gap / 4.0 { return true }
  }

  false
}

fn Layout.is_tangled(self, strands: [Strand]) -> Bool {
  ropes = List.filled_by(strands.size, at => @rope(strands, at))
  ropes.any(
    one => ropes.any(other => one.separates_ends_of(other) and other.separates_ends_of(one))
  )
}

fn Rope.separates_ends_of(self, other: Rope) -> Bool {
  line = @to - @from
  line.cross(other.from - @from) * line.cross(other.to - @from) < 0.0
}

// Whether an end is too near another, or a strand that isn't tied to it.
fn Layout.has_false_tie(self, strands: [Strand]) -> Bool {
  ends = net.ends_of(strands)
  for end in ends {
    (place, reach) = (@place(end), extent_of(end).picture.length() + least_clearance)
    for other in ends {
      if other == end { continue }
      if (@place(other) - place).length() < reach + extent_of(other).picture.length() {
        return true
      }
    }

    for at, strand in strands {
      if strand.from == end or strand.to == end { continue }
      rope = @rope(strands, at)
      if (place.nearest_on(rope.from, rope.to) - place).length() < reach + rope_reach {
        return true
      }

      tag_reach = tag_size(strand.need.count) / 2.0 + Point(least_clearance, least_clearance)
      if escape(place, rope.tag, tag_reach + extent_of(end).picture) != Point {} { return true }
    }
  }

  false
}

pub fn Layout.place(self, end: End) -> Point { @places[index_of(end)] }

pub fn Layout.rope(self, strands: [Strand], at: Int) -> Rope {
  to = @place(strands[at].to)
  var from = @place(strands[at].from)
  if strands[at].from is :lion { from = from.toward(to, noose_radius / (to - from).length()) }
  Rope { from, to, tag: from.toward(to, @shares[at]) }
}

fn even_web(sides: Int, shape: Shape, edit rng: Rng) -> List<Point> {
  twist = rng.float()
  var places: List<Point> = [on_ring(shape, 0.0, 0.0)]
  for knot in 0..max_knots {
    (offset, reach) = if knot < sides { (0.0, 0.46) } else { (0.5, 0.88) }
    places.push(
      on_ring(shape, twist + (F64(knot) + offset) / F64(sides), reach + 0.14 * rng.float())
    )
  }

  for stake in 0..net.max_stakes {
    places.push(on_ring(shape, twist + F64(stake) / F64(sides), 1.2))
  }

  places
}

fn on_ring(shape: Shape, turns: F64, reach: F64) -> Point {
  (x, y) = ((turns * tau).cos() * reach, (turns * tau).sin() * reach)
  on_board(shape, Point((1.0 + x) * shape.width / 2.0, (1.0 + y) * shape.height / 2.0))
}

fn on_board(shape: Shape, point: Point, clear: Point = Point(margin, margin)) -> Point {
  Point(
    point.x.clamp(clear.x, shape.width - clear.x),
    point.y.clamp(clear.y, shape.height - clear.y),
  )
}

// Moves one strand's tag away from all that it covers, and moves those things the other way.
// Returns the depth of the worst overlap.
fn Layout.make_room(edit self, strands: [Strand], ends: [End], at: Int) -> F64 {
  tag = @rope(strands, at).tag
  reach = tag_size(strands[at].need.count) / 2.0 + Point(gap, gap)
  var step = on_board(@shape, tag, clear: reach) - tag
  var crowding = step.length()
  for end in ends {
    away = escape(tag, @place(end), reach + extent_of(end).for_tags)
    @move_end(end, away * -0.5)
    step += away
    crowding = max(crowding, away.length())
  }

  for other, strand in strands {
    if other == at { continue }
    rope = @rope(strands, other)
    off_tag = escape(tag, rope.tag, reach + tag_size(strand.need.count) / 2.0)
    off_rope = escape(tag, tag.nearest_on(rope.from, rope.to), reach) * 0.5

    // The two steps can cancel out, so each counts by itself.
    crowding = max(crowding, max(off_tag.length(), off_rope.length()))
    away = off_tag + off_rope
    if away == Point {} { continue }
    @move_tag(strands, other, away * -0.5)
    step += away
  }

  @move_tag(strands, at, step * 0.5)
  crowding
}

// The shortest step that takes `point` out of the box that's within `reach` of `center`.
fn escape(point: Point, center: Point, reach: Point) -> Point {
  offset = point - center
  (across, down) = (reach.x - offset.x.abs(), reach.y - offset.y.abs())
  if across <= 0.0 or down <= 0.0 { return Point {} }
  if across < down {
    return Point(if offset.x < 0.0 { -across } else { across }, 0.0)
  }

  Point(0.0, if offset.y < 0.0 { -down } else { down })
}

// A tag slides along its strand, and drags the strand's ends with it.
fn Layout.move_tag(edit self, strands: [Strand], at: Int, step: Point) {
  rope = @rope(strands, at)
  slid = (rope.tag + step * 0.5).nearest_on(rope.from, rope.to)
  @shares[at] =
    ((slid - rope.from).length() / max((rope.to - rope.from).length(), 1.0)).clamp(0.3, 0.7)
  @move_end(strands[at].from, step * 0.5)
  @move_end(strands[at].to, step * 0.5)
}

fn Layout.move_end(edit self, end: End, step: Point) {
  if end is not :lion {
    @places[index_of(end)] = on_board(@shape, @place(end) + step)
  }
}
