import test_tabs { css }
import ../helpers { bite, end_turn, open_sample }

with test_tabs

// Tags can lie so close together that the mouse, sitting on one, reaches the next one's dice.
test "nothing on the board is drawn over the tags, from the first bite to the ending" {
  tab = open_sample([6, 1, 1, 5, 4, 1])
  for turn, strands in [[2, 4], [6, 6]] {
    if turn > 0 { end_turn(tab) }
    for place, strand in strands {
      bite(tab, place, strand)
      expect tab.count(css(".mouse")) == 1
      expect tab.count(css(".board > :last-child > .tag")) == 7
    }
  }

  expect tab.is_visible("The lion is free!")
}
