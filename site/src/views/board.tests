import test_tabs { BrowserTab, css, wait }
import ../helpers { bite, end_turn, open_sample, open_woven }
import ../rules/weave { weave }

with test_tabs

// The mouse runs behind the tags on her way from one to another.
test "nothing on the board is drawn over the tags, from the first bite to the ending" {
  tab = open_sample([6, 1, 1, 5, 4, 1])
  for turn, strands in [[2, 4], [6, 6]] {
    if turn > 0 { end_turn(tab) }
    for place, strand in strands {
      bite(tab, place, strand)
      expect tab.count(css(".mouse")) == 1
      expect tab.count(css(".board > :last-child > .tag")) == 7
    }
  }

  expect tab.is_visible("The lion is free!")
}

fn expect_in_full_view(tab: BrowserTab, figure: Str, width: Int, height: Int) {
  box = tab.bounding_box(css(figure))
  expect box.x >= 0.0 and box.x + box.width <= F64(width)
  expect box.y >= 0.0 and box.y + box.height <= F64(height)
  for tag in tab.bounding_boxes(css(".tag")) { expect not tag.overlaps(box) }
}

test "all of the mouse shows, by each tag of the largest net" {
  set_time_limit(5m)
  (width, height) = each((844, 390), (375, 667))
  net = weave(:great, 1)
  for at in 0..net.size by 2 {
    both = [at, min(at + 1, net.size - 1)]
    tab = open_woven(:great, 1, both.map(strand => net[strand].need.next_faces([])[0]))
    tab.set_reduced_motion(true)
    tab.resize(width, height)
    expect_in_full_view(tab, ".mouse", width, height)
    for place, strand in both {
      bite(tab, place, strand)
      expect_in_full_view(tab, ".mouse", width, height)
    }

    tab.close()
  }
}

test "all of the mouse shows at either ending" {
  (width, height) = each((844, 390), (375, 667))
  (winner, loser) = (open_sample([6, 1, 1, 5, 4]), open_woven(:great, 3, []))
  bite(winner, 0, 2)
  bite(winner, 1, 4)
  end_turn(winner)
  for place in 0..2 { bite(winner, place, 6) }
  for _ in 0..10 { end_turn(loser) }
  for tab in [winner, loser] {
    tab.set_reduced_motion(true)
    tab.resize(width, height)
    expect tab.is_visible(css(".ending"))
    expect_in_full_view(tab, ".mouse", width, height)
  }
}
