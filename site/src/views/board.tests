import test_tabs { BoundingBox, BrowserTab, css, open_tab }
import ../board/point { Point }
import ../helpers {
  bite, end_turn, open_sample, open_trapped, open_window, open_woven, plan_text, pose, rope_ends,
  tag,
}
import ../rules/net { End, ends_of }
import ../rules/weave { NetNumber, weave }

with test_tabs

// The mouse runs behind the tags on her way from one to another.
test "nothing on the board is drawn over the tags, from the first bite to the ending" {
  tab = open_sample([6, 1, 1, 5, 4, 1])
  for turn, strands in [[2, 4], [6, 6]] {
    if turn > 0 { end_turn(tab) }
    for place, strand in strands {
      bite(tab, place, strand)
      expect tab.count(css(".mouse")) == 1
      expect tab.count(css(".board > :last-child > .tag")) == 7
    }
  }

  expect tab.is_visible("The lion is free!")
}

fn expect_in_full_view(tab: BrowserTab, figure: Str, width: Int, height: Int) {
  box = tab.bounding_box(css(figure))
  expect box.x >= 0.0 and box.x + box.width <= F64(width)
  expect box.y >= 0.0 and box.y + box.height <= F64(height)
  for other in tab.bounding_boxes(css(".tag")) { expect not other.overlaps(box) }
}

test "all of the mouse shows, by each tag of the largest net" {
  set_time_limit(5m)
  (width, height) = each((844, 390), (375, 667))
  net = weave(:great, 1)
  for at in 0..net.size by 2 {
    both = [at, min(at + 1, net.size - 1)]
    tab = open_woven(:great, 1, both.map(strand => net[strand].need.next_faces([])[0]))
    pose(tab, width, height)
    expect_in_full_view(tab, ".mouse", width, height)
    for place, strand in both {
      bite(tab, place, strand)
      expect_in_full_view(tab, ".mouse", width, height)
    }

    tab.close()
  }
}

test "all of the mouse shows at either ending" {
  (width, height) = each((844, 390), (375, 667))
  (winner, loser) = (open_sample([6, 1, 1, 5, 4]), open_woven(:great, 3, []))
  bite(winner, 0, 2)
  bite(winner, 1, 4)
  end_turn(winner)
  for place in 0..2 { bite(winner, place, 6) }
  for _ in 0..10 { end_turn(loser) }
  for tab in [winner, loser] {
    pose(tab, width, height)
    expect tab.is_visible(css(".ending"))
    expect_in_full_view(tab, ".mouse", width, height)
  }
}

test "the trapper stands by the tag that he eyes, clear of the tags and the mouse" {
  set_time_limit(2m)
  (width, height) = each((1280, 800), (844, 390), (375, 667))
  tab = open_tab("/?net={each("great-1", "great-7", "snare-2")}-trapper")
  pose(tab, width, height)
  expect tab.count(css(".eyed")) == 1
  while tab.count(css(".eyed")) == 1 {
    expect_in_full_view(tab, ".trapper", width, height)
    (trapper, eyed) = (tab.bounding_box(css(".trapper")), tab.bounding_box(css(".eyed")))
    expect not trapper.overlaps(tab.bounding_box(css(".mouse")))
    reach = eyed.height
    expect trapper.overlaps(BoundingBox {
      x: eyed.x - reach,
      y: eyed.y - reach,
      width: eyed.width + 2.0 * reach,
      height: 3.0 * reach,
    })

    end_turn(tab)
  }
}

test "he leaves the net when a bite puts him off, and comes back for the next turn" {
  tab = open_trapped([5])
  expect tab.count(css(".trapper .pot")) == 1
  bite(tab, 0, 6)
  expect tab.count(css(".trapper")) == 0
  end_turn(tab)
  expect tab.count(css(".trapper .pot")) == 1
}

// Knots are drawn in the order that the strands first reach them.
fn knot_box(tab: BrowserTab, number: NetNumber, knot: End) -> BoundingBox {
  knots = ends_of(weave(:net, number)).filter(end => end is :knot(_))
  tab.bounding_boxes(css(".knot"))[knots.find(knot) else panic("the net has no such knot")]
}

// Where a point of the upright board is, in the window's pixels.
fn in_window(tab: BrowserTab, point: Point) -> Point {
  board = tab.bounding_box(css(".tall-board"))
  Point(board.x, board.y) + point * (board.width / 800.0)
}

test "the cheapest cut of net-5368 looks like a cut, with knot 1 clear of strand 1" {
  tab = open_window("net-5368", 390, 844)
  for at in [2, 8, 14, 20, 21] { tab.click(tag(at)) }
  expect plan_text(tab) == "This cut would free him. It lacks 13 dice, and you have 20 bites left."
  (knot, (from, to)) = (knot_box(tab, 5368, :knot(0)), rope_ends(tab, 1))
  middle = Point(knot.x + knot.width / 2.0, knot.y + knot.height / 2.0)

  // No rope is as thick as a knot, so this leaves over half a knot's width between their edges.
  nearest = middle.nearest_on(in_window(tab, from), in_window(tab, to))
  expect (nearest - middle).length() >= 1.5 * knot.width
}

test "the cheapest cut of net-36162 looks like a cut, with knot 2 clear of every stake" {
  tab = open_window("net-36162", 390, 844)
  for at in [0, 1, 12, 16, 17, 19] { tab.click(tag(at)) }
  expect plan_text(tab) == "This cut would free him. It lacks 14 dice, and you have 20 bites left."
  knot = knot_box(tab, 36_162, :knot(1))
  with_gap = BoundingBox {
    x: knot.x - knot.width / 2.0,
    y: knot.y - knot.width / 2.0,
    width: 2.0 * knot.width,
    height: 2.0 * knot.width,
  }

  for stake in tab.bounding_boxes(css(".stake")) { expect not stake.overlaps(with_gap) }
}

test "a net's ropes lie where they always have, on either board" {
  tab = open_tab("/?net=net-5368")
  tab.resize(390, 844)
  expect rope_ends(tab, 1) == (Point(680.7, 932.3), Point(274.7, 936.9))
  expect rope_ends(tab, 21) == (Point(627.7, 552.5), Point(480.4, 826.5))
  tab.resize(1280, 800)
  expect rope_ends(tab, 1) == (Point(297.8, 851.0), Point(69.7, 375.9))
  expect rope_ends(tab, 21) == (Point(619.3, 684.6), Point(277.5, 561.4))
}
