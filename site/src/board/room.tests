import ../rules/weave { Level, NetNumber, weave }

// The space between two patches, which is negative if they overlap.
fn gap(one: Patch, other: Patch) -> F64 {
  (offset, reach) = (one.center - other.center, (one.size + other.size) / 2.0)
  max(offset.x.abs() - reach.x, offset.y.abs() - reach.y)
}

fn expect_clear(figure: Patch, shape: Shape, others: [Patch]) {
  (low, high) = (figure.center - figure.size / 2.0, figure.center + figure.size / 2.0)
  expect low.x >= 0.0 and low.y >= 0.0 and high.x <= shape.width and high.y <= shape.height
  for other in others { expect gap(figure, other) > -0.1 }
}

const square = Point(100.0, 100.0)

fn room_near(x: F64, y: F64, taken: [Point]) -> Point {
  find_room(:wide, taken.map(center => Patch { center, size: square }), square, Point(x, y)).center
}

test "a figure takes the nearest room, and stays on the board" {
  expect room_near(300.0, 300.0, []) == Point(300.0, 300.0)
  expect room_near(-20.0, 2000.0, []) == Point(50.0, 850.0)
  expect room_near(300.0, 290.0, [Point(300.0, 300.0)]) == Point(300.0, 200.0)
  expect room_near(300.0, 50.0, [Point(290.0, 60.0)]) == Point(390.0, 50.0)
  expect room_near(300.0, 290.0, [Point(300.0, 300.0), Point(300.0, 190.0), Point(410.0, 300.0)])
    == Point(200.0, 290.0)
}

test "both figures have room by every tag of any net" (
  level: Level,
  number: NetNumber,
  shape: Shape,
) {
  set_time_limit(2m)
  strands = weave(level, number)
  layout = Layout(strands, level.sides, shape, number)
  tags = tag_patches(layout, strands)
  for at, tag in tags {
    mouse = room_by_tag(layout, strands, tags, mouse_size, at)
    expect_clear(mouse, shape, tags)
    trapper = room_by_tag(layout, strands, tags, trapper_size, at)
    expect_clear(trapper, shape, tags)
    expect gap(mouse, tag) < 150.0 and gap(trapper, tag) < 150.0

    // She gives way to him, even when he's by the next tag.
    next = (at + 1) % tags.size
    taken = tags + [trapper]
    expect_clear(room_by_tag(layout, strands, taken, mouse_size, next), shape, taken)
  }
}
