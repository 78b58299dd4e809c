import test_tabs { wait }
import ./helpers { dice_on, die, hand, open_sample, tag }

with test_tabs

test "a turn can be played by keyboard, and Tab skips the strands that the die doesn't fit" {
  tab = open_sample([5, 2, 6, 1, 1, 1])
  tab.press("2")
  expect tab.is_focused(tag(0))
  tab.press("tab")
  tab.press("enter")
  expect dice_on(tab, 3) == [2]
  tab.press("r")
  expect hand(tab) == [1, 0, 1]
}

test "a key that's held down ends one turn" {
  tab = open_sample([])
  tab.key_down("n")
  wait(1s)
  tab.key_repeat("n")
  expect tab.is_visible("Turn 2 of 10")
}

test "keys do nothing to the game while the rules are open" {
  tab = open_sample([])
  tab.click("Rules")
  tab.press("n")
  tab.click("Back to the net")
  expect tab.is_visible("Turn 1 of 10")
}

test "a key in the middle of a drag calls it off" {
  tab = open_sample([5, 4, 6, 3, 3, 3])
  wait(1s)
  tab.point_at(die(0), 20.0, 20.0)
  tab.pointer_down()
  tab.point_at(tag(6), 20.0, 20.0)
  tab.press(each("escape", "r", "2"))
  tab.pointer_up()
  expect dice_on(tab, 6) == []
}
