import test_tabs { BrowserTab, css, wait }
import ../helpers { bite, dice_on, end_turn, open_sample, record_lines }

with test_tabs

// Bites through both stakes' strands, and wastes a bite on the way.
fn win_at_the_stakes() -> BrowserTab {
  tab = open_sample([3, 3, 1, 3, 5, 1, 2, 4, 1])
  for turn, (first, second) in [(5, 5), (5, 6), (3, 6)] {
    if turn > 0 { end_turn(tab) }
    bite(tab, 0, first)
    expect not tab.is_visible("The lion is free!") and tab.count(css(".shown")) == 0
    bite(tab, 1, second)
  }

  wait(1s)
  tab
}

test "a win compares your cut with the cheapest, and shows either on the net" {
  tab = win_at_the_stakes()
  expect tab.is_visible("The lion is free!") and tab.count(css(".earned")) == 2
  expect tab.texts(css(".summary"))
    == ["You freed him on turn 3, after 6 bites. Your cut took 1 die more than the cheapest."]
  expect tab.texts(css(".cut strong")) == ["4 dice", "5 dice"]
  expect tab.count(css("#cut-cheapest i")) == 4 and tab.count(css("#cut-cheapest .placed")) == 2
  expect tab.texts(css(".shown .need")) == ["a 6", "1s, 2s", "sum 9"]
  tab.click(css("#cut-yours"))
  expect tab.texts(css(".shown .need")) == ["triple", "sum 9"]
}

test "a loss says how near you came, and still shows the cheapest cut by its printed count" {
  tab = open_sample([3, 3, 1])
  bite(tab, 0, 5)
  bite(tab, 1, 5)
  for _ in 0..10 { end_turn(tab) }
  expect tab.is_visible("The net held") and tab.count(css(".stars")) == 0
  expect tab.texts(css(".summary")) == ["You were 3 dice short of freeing him."]
  expect tab.texts(css(".cut strong")) == ["4 dice", "5 dice"]
  expect tab.texts(css(".shown .need")) == ["a 6", "1s, 2s", "sum 9"]
}

test "the very last bite can still win" {
  tab = open_sample(List.filled_by(30, at => if at < 27 { 3 } else { 6 }))
  for turn in 1..=9 {
    if turn <= 4 {
      bite(tab, 0, if turn == 4 { 6 } else { 5 })
    }

    end_turn(tab)
  }

  bite(tab, 0, 3)
  bite(tab, 1, 6)
  expect tab.is_visible("The lion is free!") and tab.is_visible("Turn 10 of 10")
}

test "a second click at the end doesn't skip the ending" {
  tab = open_sample([])
  for _ in 0..9 { end_turn(tab) }
  tab.click("End last turn")
  expect tab.is_disabled("Next net") and tab.is_disabled("Retry this net")
}

test "a retry mends the same net" {
  tab = win_at_the_stakes()
  tab.click("Retry this net")
  expect tab.count(css(".tag")) == 7 and dice_on(tab, 5) == [] and tab.count(css(".shown")) == 0
  expect tab.is_visible("Turn 1 of 10") and tab.is_visible("Reroll (3 left)")
}

test "the next net is a fresh one" {
  tab = win_at_the_stakes()
  tab.click("Next net")
  expect tab.count(css(".tag")) > 7 and tab.is_visible("Turn 1 of 10")
  needs = tab.texts(css(".need"))
  wait(1s)
  for _ in 0..10 { end_turn(tab) }
  tab.click("Next net")
  expect tab.texts(css(".need")) != needs and tab.count(css(".stake")) == 3
}

test "a cheapest cut of your own earns three stars, and is shown first" {
  tab = open_sample([6, 1, 1, 5, 4])
  bite(tab, 0, 2)
  bite(tab, 1, 4)
  end_turn(tab)
  bite(tab, 0, 6)
  bite(tab, 1, 6)
  expect tab.count(css(".earned")) == 3
    and tab.attribute(css("#cut-yours"), "aria-pressed") == "true"
  expect tab.count(css("#rope-2.shown, #rope-4.shown, #rope-6.shown")) == 3
  expect tab.count(css(".strand.shown")) == 3
}

test "a dearer win goes on the record, but not as three stars" {
  tab = win_at_the_stakes()
  expect record_lines(tab)[0] == "Freed 1 of 1, 0 with three stars"
}
