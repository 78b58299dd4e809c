import test_tabs { css, wait }
import ../helpers {
  Place, SampleStrand, bite, dice_on, die, end_turn, open_sample, record_lines, tag,
  warns_of_giving_up,
}

with test_tabs

test "a new net has the size that was chosen, and nothing left of the old game" {
  tab = open_sample([5, 2, 6])
  bite(tab, 0, 6)
  tab.click(tag(0))
  tab.click(die(1))
  tab.click("New net")
  tab.click(css("#level-great"))
  expect tab.count(css(".stake")) == 5 and tab.count(css(".filled, .chalked, .fits")) == 0
}

test "choosing the same size again gives another net" {
  tab = open_sample([])
  tab.click("New net")
  tab.click(css("#level-snare"))
  needs = tab.texts(css(".need"))
  tab.click("New net")
  tab.click(css("#level-snare"))
  expect tab.texts(css(".need")) != needs
}

test "the record counts a retry, but not a game that was given up" {
  tab = open_sample([])
  for _ in 0..2 {
    for _ in 0..10 { end_turn(tab) }
    tab.click("Retry this net")
    wait(1s)
  }

  end_turn(tab)
  tab.click("New net")
  tab.click(css("#level-snare"))
  expect record_lines(tab)[0] == "Freed 0 of 2, 0 with three stars"
}

test "the picker warns of a game under way, and backing out keeps it" {
  tab = open_sample([5, 2, 6])
  bite(tab, 0, 6)
  tab.click("New net")
  expect warns_of_giving_up(tab)
  tab.click("Back to the net")
  expect dice_on(tab, 6) == [5]
}

test "the picker warns before it wipes a plan that has no bites on it yet" {
  tab = open_sample([])
  for strand in [2, 4, 6] { tab.click(tag(strand)) }
  tab.click("New net")
  expect warns_of_giving_up(tab)
}

type Control = die(Place) | tag(SampleStrand) | reroll | end_turn
type Clicks = List<Control> where it.size <= 3

test "the picker warns exactly when the game differs from the one that was dealt" (clicks: Clicks) {
  set_time_limit(5m)
  tab = open_sample([5, 2, 6])
  dealt = tab.stored(:tab, "night")
  for control in clicks {
    target = match control {
      :die(place) => die(place)
      :tag(strand) => tag(strand)
      :reroll => css("#reroll")
      :end_turn => css("#end-turn")
    }

    if tab.count(target) == 1 { tab.click(target) }
  }

  tab.click("New net")
  expect warns_of_giving_up(tab) == (tab.stored(:tab, "night") != dealt)
}

test "games that are played side by side in two tabs each count once" {
  (winner, loser) = (open_sample([6, 1, 1, 5, 4]), open_sample([]))
  bite(winner, 0, 2)
  bite(winner, 1, 4)
  end_turn(winner)
  bite(winner, 0, 6)
  for _ in 0..9 { end_turn(loser) }
  loser.click("End last turn")
  bite(winner, 1, 6)
  winner.reload()
  winner.press("n")
  expect record_lines(winner)
    == ["Freed 1 of 2, 1 with three stars", "No games finished yet", "No games finished yet"]
}
