import json
import test_tabs { BrowserTab, css, open_tab, wait }
import ./helpers {
  SampleStrand, bite, dice_on, end_turn, go_back, hand, make_move, open_night, open_sample,
  record_lines, saved_night, tag, warns_of_giving_up,
}
import ./rules/moves { Move }
import ./rules/samples { sample_game }
import ./rules/weave { Level, weave }

with test_tabs

fn follow_link_after_a_bite() -> BrowserTab {
  tab = open_sample([5, 2, 6, 1, 3, 5])
  bite(tab, 0, 6)
  tab.visit("/?net=great-5")
  expect warns_of_giving_up(tab) and tab.is_focused("Keep my game") and dice_on(tab, 6) == [5]
  tab
}

fn expect_start_of_great_5(tab: BrowserTab) {
  expect not warns_of_giving_up(tab) and tab.address() == "/"
  expect tab.is_visible("Turn 1 of 10") and tab.is_visible("Reroll (3 left)")
  expect tab.count(css(".stake")) == 5 and tab.count(css(".filled, .chalked")) == 0
  expect saved_night(tab).game.strands == weave(:great, 5)
}

fn expect_empty_record(tab: BrowserTab) {
  expect record_lines(tab) == List.filled(3, "No games finished yet")
}

type Refusal = button | escape | reload

fn keep_game(tab: BrowserTab, refusal: Refusal) {
  match refusal {
    :button => tab.click("Keep my game")
    :escape => tab.press("escape")
    :reload => tab.reload()
  }
}

test "a link asks before it replaces a game, and a game that's kept is as it was" {
  tab = follow_link_after_a_bite()
  tab.press("n")
  keep_game(tab, each(Refusal.button, Refusal.escape, Refusal.reload))
  expect not warns_of_giving_up(tab) and tab.is_visible("Turn 1 of 10")
  expect dice_on(tab, 6) == [5] and hand(tab) == [0, 2, 6]
  tab.reload()
  expect not warns_of_giving_up(tab)
  end_turn(tab)
  expect hand(tab) == [1, 3, 5]
  expect_empty_record(tab)
}

test "no key makes a move while a link is asking, wherever the focus is" {
  tab = follow_link_after_a_bite()
  before = saved_night(tab)
  if each(false, true) {
    // This lands outside the dialog.
    tab.point_at(css("dialog"), -40.0, -40.0)
    tab.pointer_down()
    tab.pointer_up()
  }

  for key in ["n", "r", "1", "2", "3"] {
    tab.press(key)
    expect warns_of_giving_up(tab) and tab.count(css(".fits")) == 0 and saved_night(tab) == before
  }
}

test "the keys work again once a link has been answered" {
  tab = follow_link_after_a_bite()
  tab.click(each("Keep my game", "Open the link"))
  wait(1s)
  tab.press("n")
  expect tab.is_visible("Turn 2 of 10")
}

test "a link still asks if storage has filled since the game was saved" {
  tab = open_sample([5, 2, 6])
  bite(tab, 0, 6)
  tab.set_storage_full(true)
  tab.visit("/?net=great-5")
  expect warns_of_giving_up(tab)
  tab.reload()
  expect dice_on(tab, 6) == [5]
}

test "a link stops asking once another visit has played on" {
  tab = follow_link_after_a_bite()
  var later = saved_night(tab)
  while later.end_turn() {}
  go_back(tab, json.encode(later))
  expect not warns_of_giving_up(tab) and tab.is_visible("The net held")
}

test "agreeing to a link replaces the tab's game" {
  tab = follow_link_after_a_bite()
  tab.click("Open the link")
  expect_start_of_great_5(tab)
  tab.reload()
  expect_start_of_great_5(tab)
  expect_empty_record(tab)
}

test "a link opens at once in a new tab, or if the game is untouched or over" {
  finished = open_sample([])
  for _ in 0..10 { end_turn(finished) }
  untouched = open_sample([])
  for tab in [finished, untouched] {
    tab.visit("/?net=great-5")
    expect_start_of_great_5(tab)
  }

  expect_start_of_great_5(open_tab("/?net=great-5"))
}

test "a link asks before it wipes one chalked strand, even on the net that it names" {
  tab = open_tab("/?net={each("snare-5", "great-5")}")
  tab.click(tag(0))
  tab.visit("/?net=great-5")
  expect warns_of_giving_up(tab)
  tab.click("Open the link")
  expect_start_of_great_5(tab)
}

type Change = move(Move) | chalk(SampleStrand) | play_out
type Changes = List<Change> where it.size <= 3

test "a link asks just when the picker warns, and takes no game unless that's agreed" (
  changes: Changes,
  level: Level,
  refusal: Refusal?,
) {
  set_time_limit(5m)
  dealt = Night(:snare, 1, sample_game([5, 2, 6]))
  var night = copy dealt
  for change in changes {
    match change {
      :move(move) => _ = make_move(edit night, move.on_sample_net())
      :chalk(strand) => night.toggle_chalk(strand)
      :play_out => while night.end_turn() {}
    }
  }

  has_game_to_lose = night != dealt and night.game.status() == :playing
  tab = open_night(night)
  tab.click("New net")
  expect warns_of_giving_up(tab) == has_game_to_lose

  // The sample goes by the name snare-1, so one of these links names the net on the table.
  tab.visit("/?net={link.write(level, 1)}")
  expect warns_of_giving_up(tab) == has_game_to_lose
  if has_game_to_lose {
    expect saved_night(tab) == night
    if refusal is some(way) { keep_game(tab, way) } else { tab.click("Open the link") }
  }

  expect not warns_of_giving_up(tab) and tab.address() == "/"
  after = saved_night(tab)
  if has_game_to_lose and refusal is not none {
    expect after == night
  } else {
    expect after.game.strands == weave(level, 1) and after.chalk.is_empty()
    expect after.game.dice_placed() == 0 and after.game.throws() == 0
  }
}
