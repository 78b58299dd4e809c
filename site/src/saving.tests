import test_tabs { BrowserTab, css, wait }
import ./helpers {
  bite, click_move, dice_on, expect_game, go_back, hand, make_move, open_sample, shows_fresh_net,
}
import ./rules/moves { Move }
import ./rules/need { Face }
import ./rules/samples { sample_game }

with test_tabs

test "a reload takes back nothing" {
  tab = open_sample([5, 2, 6, 1, 3, 5])
  bite(tab, 0, 6)
  tab.click("Reroll (3 left)")
  tab.reload()
  expect hand(tab) == [0, 3, 5] and dice_on(tab, 6) == [5] and tab.is_visible("Reroll (2 left)")
}

test "a reload doesn't change the dice to come" {
  tab = open_sample([5, 2, 6, 1, 3, 5])
  tab.reload()
  tab.click("End turn")
  expect hand(tab) == [1, 3, 5]
}

test "a saved game that breaks the rules gives way to a fresh one" {
  tab = open_sample([5, 2, 6])
  bite(tab, 0, 6)
  saved = tab.stored(:tab, storage_key) else panic("nothing was saved")
  tab.store(
    :tab,
    storage_key,
    each(
      saved.replace("[5]", "[1]"),
      saved.replace("[],", ""),
      saved.replace("[null,2,6]", "[null,2,6,4,4]"),
      saved.replace(`"chalk":[]`, `"chalk":[99]`),
      saved.replace("stake", "knot"),
      "nonsense",
    ),
  )
  tab.reload()
  expect tab.count(css(".tag")) > 7
}

test "the game goes on when nothing can be saved" {
  tab = open_sample([5, 2, 6])
  tab.set_storage_full(true)
  bite(tab, 0, 6)
  expect dice_on(tab, 6) == [5]
}

const warning = "This game can't be saved, so reloading will lose it."

fn warnings(tab: BrowserTab) -> Int {
  tab.texts(css("[data-kind]")).count(text => text.contains(warning))
}

test "with storage full, the page warns once, and a reload gives a fresh net" {
  tab = open_sample([5, 2, 6])
  tab.set_storage_full(true)
  bite(tab, 0, 6)
  expect tab.is_visible(warning) and warnings(tab) == 1
  bite(tab, 2, 2)
  expect tab.count(css("#strand-2.broken")) == 1 and warnings(tab) == 1
  tab.reload()
  expect shows_fresh_net(tab)
}

test "once a save works again, a reload carries on" {
  tab = open_sample([5, 2, 6])
  tab.set_storage_full(true)
  bite(tab, 0, 6)
  tab.set_storage_full(false)
  bite(tab, 2, 2)
  tab.reload()
  expect dice_on(tab, 6) == [5] and dice_on(tab, 2) == [6] and hand(tab) == [0, 2, 0]
}

test "a game that was saved before storage filled outlasts reloads, with no warning" {
  tab = open_sample([5, 2, 6])
  bite(tab, 0, 6)
  tab.set_storage_full(true)
  for _ in 0..2 {
    tab.reload()
    expect dice_on(tab, 6) == [5] and warnings(tab) == 0
  }
}

test "the warning comes again only after a save has worked" {
  tab = open_sample([])
  for (is_full, shown) in [(true, 1), (true, 0), (false, 0), (true, 1), (true, 0)] {
    tab.set_storage_full(is_full)
    tab.click(css("#end-turn"))
    expect warnings(tab) == shown
    wait(11s)
  }
}

data Attempt { move: Move, has_room: Bool }
type Attempts = List<Attempt> where it.size <= 4
type Return = reload | back | wake_earlier_visit

test "whichever saves fail, a return shows the latest move or a fresh net" (
  attempts: Attempts,
  way: Return,
) {
  set_time_limit(5m)
  rolls: List<Face> = [5, 2, 6, 1, 3, 5, 4, 6, 2]
  tab = open_sample(rolls)
  tab.set_frame_rate(2)

  // A visit to the same address would leave nothing to go back to.
  if way == :back { tab.visit("/?again") }
  var latest = Night(:snare, 1, sample_game(rolls)), is_saved = true
  for attempt in attempts {
    tab.set_storage_full(not attempt.has_room)
    move = attempt.move.on_sample_net()
    if not make_move(edit latest, move) { continue }
    click_move(tab, move)
    wait(600ms)
    is_news = is_saved and not attempt.has_room
    expect warnings(tab) == if is_news { 1 } else { 0 }
    if is_news { tab.click("Dismiss") }
    is_saved = attempt.has_room
  }

  var returned = tab
  match way {
    :reload => tab.reload()
    :back => tab.back()
    :wake_earlier_visit => {
      returned = open_sample(rolls)
      go_back(returned, tab.stored(:tab, storage_key))
    }
  }

  if is_saved { expect_game(returned, latest) } else { expect shows_fresh_net(returned) }
}
