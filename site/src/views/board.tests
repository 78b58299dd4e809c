import test_tabs { BoundingBox, BrowserTab, css, open_tab }
import ../helpers { bite, end_turn, open_sample, open_trapped, open_woven }
import ../rules/weave { weave }

with test_tabs

// The mouse runs behind the tags on her way from one to another.
test "nothing on the board is drawn over the tags, from the first bite to the ending" {
  tab = open_sample([6, 1, 1, 5, 4, 1])
  for turn, strands in [[2, 4], [6, 6]] {
    if turn > 0 { end_turn(tab) }
    for place, strand in strands {
      bite(tab, place, strand)
      expect tab.count(css(".mouse")) == 1
      expect tab.count(css(".board > :last-child > .tag")) == 7
    }
  }

  expect tab.is_visible("The lion is free!")
}

fn expect_in_full_view(tab: BrowserTab, figure: Str, width: Int, height: Int) {
  box = tab.bounding_box(css(figure))
  expect box.x >= 0.0 and box.x + box.width <= F64(width)
  expect box.y >= 0.0 and box.y + box.height <= F64(height)
  for tag in tab.bounding_boxes(css(".tag")) { expect not tag.overlaps(box) }
}

test "all of the mouse shows, by each tag of the largest net" {
  set_time_limit(5m)
  (width, height) = each((844, 390), (375, 667))
  net = weave(:great, 1)
  for at in 0..net.size by 2 {
    both = [at, min(at + 1, net.size - 1)]
    tab = open_woven(:great, 1, both.map(strand => net[strand].need.next_faces([])[0]))
    tab.set_reduced_motion(true)
    tab.resize(width, height)
    expect_in_full_view(tab, ".mouse", width, height)
    for place, strand in both {
      bite(tab, place, strand)
      expect_in_full_view(tab, ".mouse", width, height)
    }

    tab.close()
  }
}

test "all of the mouse shows at either ending" {
  (width, height) = each((844, 390), (375, 667))
  (winner, loser) = (open_sample([6, 1, 1, 5, 4]), open_woven(:great, 3, []))
  bite(winner, 0, 2)
  bite(winner, 1, 4)
  end_turn(winner)
  for place in 0..2 { bite(winner, place, 6) }
  for _ in 0..10 { end_turn(loser) }
  for tab in [winner, loser] {
    tab.set_reduced_motion(true)
    tab.resize(width, height)
    expect tab.is_visible(css(".ending"))
    expect_in_full_view(tab, ".mouse", width, height)
  }
}

test "the trapper stands by the tag that he eyes, clear of the tags and the mouse" {
  set_time_limit(2m)
  (width, height) = each((1280, 800), (844, 390), (375, 667))
  tab = open_tab("/?net={each("great-1", "great-7", "snare-2")}-trapper")
  tab.set_reduced_motion(true)
  tab.resize(width, height)
  expect tab.count(css(".eyed")) == 1
  while tab.count(css(".eyed")) == 1 {
    expect_in_full_view(tab, ".trapper", width, height)
    (trapper, eyed) = (tab.bounding_box(css(".trapper")), tab.bounding_box(css(".eyed")))
    expect not trapper.overlaps(tab.bounding_box(css(".mouse")))
    reach = eyed.height
    expect trapper.overlaps(BoundingBox {
      x: eyed.x - reach,
      y: eyed.y - reach,
      width: eyed.width + 2.0 * reach,
      height: 3.0 * reach,
    })

    end_turn(tab)
  }
}

test "he leaves the net when a bite puts him off, and comes back for the next turn" {
  tab = open_trapped([5])
  expect tab.count(css(".trapper .pot")) == 1
  bite(tab, 0, 6)
  expect tab.count(css(".trapper")) == 0
  end_turn(tab)
  expect tab.count(css(".trapper .pot")) == 1
}
