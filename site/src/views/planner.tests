import test_tabs { css, open_tab }
import ../helpers { advice, bite, dice_on, end_turn, open_sample, plan_text, tag }

with test_tabs

test "chalk shows the path that a plan leaves, until it leaves none" {
  tab = open_sample([3, 3, 3])
  tab.click(tag(5))
  expect advice(tab) == "Needs three of a kind." and dice_on(tab, 5) == []
  expect plan_text(tab) == "The red path would still hold him. Your plan lacks 3 dice so far."
  expect tab.count(css(".leak")) == 2 and tab.count(css("#rope-1.leak, #rope-6.leak")) == 2
  tab.click(tag(6))
  bite(tab, 0, 5)
  tab.reload()
  expect plan_text(tab) == "This cut would free him. It lacks 4 dice, and you have 19 bites left."
  expect tab.count(css(".leak")) == 0
  for _ in 0..9 { end_turn(tab) }
  expect plan_text(tab)
    == "This cut would free him. It lacks 4 dice, but you have only 2 bites left."
}

test "chalk comes off one strand, or all of them" {
  tab = open_sample([])
  for strand in [0, 1, 5, 1] { tab.click(tag(strand)) }
  expect tab.texts(css(".chalked .need")) == ["run", "triple"]
  tab.click("Clear")
  expect tab.count(css(".chalked, .leak")) == 0
}

test "clearing the chalk leaves the dice where they are" {
  tab = open_sample([3, 2, 6])
  bite(tab, 0, 5)
  tab.click(tag(5))
  tab.click("Clear")
  expect tab.count(css(".chalked")) == 0 and dice_on(tab, 5) == [3]
}

test "a strand that no longer holds the lion fades, and says so" {
  tab = open_sample([6, 1])
  bite(tab, 0, 2)
  bite(tab, 1, 4)
  expect tab.texts(css(".slack .need")) == ["triple"]
  expect tab.count(css(".strand.slack")) == 1 and tab.count(css("#rope-5.slack")) == 1
  tab.click(tag(5))
  expect advice(tab) == "That strand is slack, so cutting it won't help."
}

test "README.md's example runs as shown" {
  tab = open_tab("/?net=snare-116")
  expect tab.count(css(".stake")) == 3
  tab.click(css(".need", text: "sum 10"))
  expect plan_text(tab) == "The red path would still hold him. Your plan lacks 2 dice so far."
  for label in ["odd", "sum 6", "sum 16"] { tab.click(css(".need", text: label)) }
  expect plan_text(tab) == "This cut would free him. It lacks 10 dice, and you have 20 bites left."
}
