import test_tabs { BrowserTab, css, wait }
import ../helpers { advice, dice_on, die, hand, open_sample, open_woven, tag }
import ../rules/weave { weave }

with test_tabs

fn open_settled() -> BrowserTab {
  tab = open_sample([5, 2, 6, 3, 3, 3])
  wait(1s)
  tab
}

test "a die can be dragged to a strand" {
  tab = open_settled()
  tab.drag(die(0), tag(6))
  expect dice_on(tab, 6) == [5] and hand(tab) == [0, 2, 6]
}

test "a die can be dragged to the last strand of the largest net" {
  face = weave(:great, 1)[28].need.next_faces([])[0]
  tab = open_woven(:great, 1, [face])
  wait(1s)
  tab.drag(die(0), tag(28))
  expect dice_on(tab, 28) == [Int(face)] and tab.count(css(".filled")) == 1
}

test "a die that's dropped in the wrong place stays held" {
  tab = open_settled()
  tab.drag(die(1), each(tag(6), css("h1")))
  expect hand(tab) == [5, 2, 6] and tab.count(css(".dragging")) == 0
  tab.click(tag(3))
  expect dice_on(tab, 3) == [2]
}

test "a second click puts a die down" {
  tab = open_settled()
  tab.click(die(0))
  expect advice(tab) == "Put the 5 on a glowing strand. It stays there for good."
  tab.click(die(0))
  expect tab.count(css(".fits")) == 0
}

test "a touch that's canceled over a strand places nothing" {
  tab = open_settled()
  tab.finger_down(die(0), 20.0, 20.0)
  tab.finger_move(tag(6), 20.0, 20.0)
  expect tab.texts(css(".aimed .need")) == ["sum 9"]
  tab.cancel_touch()
  expect dice_on(tab, 6) == [] and tab.count(css(".dragging, .aimed")) == 0
}
