import test_tabs { css, wait }
import ./helpers { advice, bite, dice_on, die, hand, open_sample, open_woven, saved_night, tag }
import ./rules/weave { Level, weave }

with test_tabs

test "a held die lights the strands that it fits, and goes on the one that's chosen" {
  tab = open_sample([5, 2, 6])
  expect hand(tab) == [5, 2, 6] and tab.count(css(".fits")) == 0
  tab.click(die(0))
  expect tab.texts(css(".fits .need")) == ["run", "odd", "triple", "sum 9"]
  tab.click(tag(6))
  expect hand(tab) == [0, 2, 6] and dice_on(tab, 6) == [5]
  expect tab.count(css("#strand-6 .forced circle")) == 4
  expect tab.is_visible("1 bite left this turn")
}

test "a 6 for strand 26 of a King's net snaps that strand, and touches no other" {
  tab = open_woven(:great, 2, [6, 1, 2])
  expect tab.name_of(tag(26)) == "From knot 6 to knot 12. Needs a 6."
  bite(tab, 0, 26)
  expect dice_on(tab, 26) == [6] and tab.count(css(".filled")) == 1
  expect tab.count(css("#strand-26.broken")) == 1 and tab.count(css(".tag.broken")) == 1
}

test "chalk and dice go on the chosen strand, for every strand of a full net of each size" {
  set_time_limit(5m)
  size = each(Level.snare, Level.net, Level.great)
  net = weave(size, 1)
  expect net.size == size.most_strands
  at = each(0..net.size)
  (place, face) = (at % 3, net[at].need.next_faces([])[0])
  tab = open_woven(size, 1, List.filled(3, face))
  tab.click(tag(at))
  expect saved_night(tab).chalk == [at]
  bite(tab, place, at)
  expect dice_on(tab, at) == [Int(face)] and tab.count(css(".filled")) == 1
  expect hand(tab) == List.filled_by(3, other => if other == place { 0 } else { Int(face) })
}

test "the last die of a strand snaps its rope" {
  tab = open_sample([5, 4, 6])
  bite(tab, 0, 6)
  expect tab.count(css(".frayed")) == 0
  bite(tab, 1, 6)
  expect tab.count(css(".frayed")) == 2 and tab.count(css("#rope-6 .frayed")) == 2
  expect advice(tab) == "Snap! That's both bites. Roll for the next turn."
  expect tab.is_disabled(die(2)) and tab.is_disabled("Reroll (3 left)")
}

test "a die that doesn't fit stays held, and the page says why" {
  tab = open_sample([5, 2, 6])
  bite(tab, 0, 6)
  bite(tab, 1, 6)
  expect advice(tab)
    == "That die won't fit. Needs two dice that total 9. It has 5, and takes a 4 next."
  tab.click(tag(3))
  expect dice_on(tab, 6) == [5] and dice_on(tab, 3) == [2]
}

test "a placed die can't be picked up again, or placed twice by a double click" {
  tab = open_sample([3, 3, 3])
  tab.click(die(0))
  tab.double_click(tag(5))
  expect tab.count(css(".chalked")) == 0
  tab.click(tag(1))
  expect dice_on(tab, 5) == [3] and dice_on(tab, 1) == [] and hand(tab) == [0, 3, 3]
}

test "a reroll throws the dice that are left, and puts down the one that was held" {
  tab = open_sample([5, 2, 6, 1, 3, 5])
  bite(tab, 0, 6)
  tab.click(die(1))
  tab.click("Reroll (3 left)")
  tab.click(tag(1))
  expect hand(tab) == [0, 3, 5] and dice_on(tab, 6) == [5]
  expect tab.is_visible("Reroll (2 left)")
}

test "a double click spends one reroll, or one turn" {
  tab = open_sample([1, 1, 1, 2, 2, 2, 3, 3, 3])
  tab.double_click(css("#reroll"))
  expect hand(tab) == [2, 2, 2]
  wait(1s)
  tab.double_click("End turn")
  expect hand(tab) == [3, 3, 3]
}
