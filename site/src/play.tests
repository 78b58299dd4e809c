import json
import test_tabs { BrowserTab, css, wait }
import ./helpers {
  advice, bite, click_move, dice_on, die, go_back, hand, make_move, open_sample, open_woven,
  saved_night, tag,
}
import ./rules/moves { Move }
import ./rules/need { Face }
import ./rules/samples { sample_game }
import ./rules/weave { Level, weave }

with test_tabs

test "a held die lights the strands that it fits, and goes on the one that's chosen" {
  tab = open_sample([5, 2, 6])
  expect hand(tab) == [5, 2, 6] and tab.count(css(".fits")) == 0
  tab.click(die(0))
  expect tab.texts(css(".fits .need")) == ["run", "odd", "triple", "sum 9"]
  tab.click(tag(6))
  expect hand(tab) == [0, 2, 6] and dice_on(tab, 6) == [5]
  expect tab.count(css("#strand-6 .forced circle")) == 4
  expect tab.is_visible("1 bite left this turn")
}

test "a 6 for strand 26 of a King's net snaps that strand, and touches no other" {
  tab = open_woven(:great, 2, [6, 1, 2])
  expect tab.name_of(tag(26)) == "From knot 6 to knot 12. Needs a 6."
  bite(tab, 0, 26)
  expect dice_on(tab, 26) == [6] and tab.count(css(".filled")) == 1
  expect tab.count(css("#strand-26.broken")) == 1 and tab.count(css(".tag.broken")) == 1
}

test "chalk and dice go on the chosen strand, for every strand of a full net of each size" {
  set_time_limit(5m)
  size = each(Level.snare, Level.net, Level.great)
  net = weave(size, 1)
  expect net.size == size.most_strands
  at = each(0..net.size)
  (place, face) = (at % 3, net[at].need.next_faces([])[0])
  tab = open_woven(size, 1, List.filled(3, face))
  tab.click(tag(at))
  expect saved_night(tab).chalk == [at]
  bite(tab, place, at)
  expect dice_on(tab, at) == [Int(face)] and tab.count(css(".filled")) == 1
  expect hand(tab) == List.filled_by(3, other => if other == place { 0 } else { Int(face) })
}

test "the last die of a strand snaps its rope" {
  tab = open_sample([5, 4, 6])
  bite(tab, 0, 6)
  expect tab.count(css(".frayed")) == 0
  bite(tab, 1, 6)
  expect tab.count(css(".frayed")) == 2 and tab.count(css("#rope-6 .frayed")) == 2
  expect advice(tab) == "Snap! That's both bites. Roll for the next turn."
  expect tab.is_disabled(die(2)) and tab.is_disabled("Reroll (3 left)")
}

test "a die that doesn't fit stays held, and the page says why" {
  tab = open_sample([5, 2, 6])
  bite(tab, 0, 6)
  bite(tab, 1, 6)
  expect advice(tab)
    == "That die won't fit. Needs two dice that total 9. It has 5, and takes a 4 next."
  tab.click(tag(3))
  expect dice_on(tab, 6) == [5] and dice_on(tab, 3) == [2]
}

test "a placed die can't be picked up again, or placed twice by a double click" {
  tab = open_sample([3, 3, 3])
  tab.click(die(0))
  tab.double_click(tag(5))
  expect tab.count(css(".chalked")) == 0
  tab.click(tag(1))
  expect dice_on(tab, 5) == [3] and dice_on(tab, 1) == [] and hand(tab) == [0, 3, 3]
}

test "a reroll throws the dice that are left, and puts down the one that was held" {
  tab = open_sample([5, 2, 6, 1, 3, 5])
  bite(tab, 0, 6)
  tab.click(die(1))
  tab.click("Reroll (3 left)")
  tab.click(tag(1))
  expect hand(tab) == [0, 3, 5] and dice_on(tab, 6) == [5]
  expect tab.is_visible("Reroll (2 left)")
}

test "a double click spends one reroll, or one turn" {
  tab = open_sample([1, 1, 1, 2, 2, 2, 3, 3, 3])
  tab.double_click(css("#reroll"))
  expect hand(tab) == [2, 2, 2]
  wait(1s)
  tab.double_click("End turn")
  expect hand(tab) == [3, 3, 3]
}

test "a reload takes back nothing" {
  tab = open_sample([5, 2, 6, 1, 3, 5])
  bite(tab, 0, 6)
  tab.click("Reroll (3 left)")
  tab.reload()
  expect hand(tab) == [0, 3, 5] and dice_on(tab, 6) == [5] and tab.is_visible("Reroll (2 left)")
}

test "a reload doesn't change the dice to come" {
  tab = open_sample([5, 2, 6, 1, 3, 5])
  tab.reload()
  tab.click("End turn")
  expect hand(tab) == [1, 3, 5]
}

test "going back to an earlier visit doesn't return a placed die to the hand" {
  (tab, later_visit) = (open_sample([5, 2, 6]), open_sample([5, 2, 6]))
  bite(later_visit, 0, 6)
  go_back(tab, later_visit.stored(:tab, "night"))
  expect hand(tab) == [0, 2, 6] and dice_on(tab, 6) == [5]
}

type Step = here(Move) | in_later_visit(Move) | reload | look_away
type Steps = List<Step> where it.size <= 6

fn expect_game(tab: BrowserTab, latest: Night) {
  expect tab.count(css(".filled")) == latest.game.dice_placed()
  for at, dice in latest.game.bites {
    expect dice.is_empty() or dice_on(tab, at) == dice.map(face => Int(face))
  }

  expect tab.is_visible("Turn {latest.game.turns_done + 1} of 10")
  if latest.game.status() != :playing { return }
  expect tab.is_visible("Reroll ({latest.game.rerolls_left} left)")
}

test "however a tab is left and returned to, it shows every move made in it" (steps: Steps) {
  set_time_limit(5m)
  rolls: List<Face> = [5, 2, 6, 1, 3, 5, 4, 6, 2]
  tab = open_sample(rolls)
  tab.set_frame_rate(2)
  var latest = Night(:snare, 1, sample_game(rolls))
  for step in steps {
    match step {
      :here(move) => {
        if not make_move(edit latest, move.on_sample_net()) { continue }
        click_move(tab, move.on_sample_net())
      }
      :in_later_visit(move) => if make_move(edit latest, move.on_sample_net()) {
        go_back(tab, json.encode(latest))
      }
      :reload => tab.reload()
      :look_away => go_back(tab, tab.stored(:tab, "night"))
    }

    wait(600ms)
    expect_game(tab, latest)
    if latest.game.status() != :playing { return }
  }
}

test "a saved game that breaks the rules gives way to a fresh one" {
  tab = open_sample([5, 2, 6])
  bite(tab, 0, 6)
  saved = tab.stored(:tab, "night") else panic("nothing was saved")
  tab.store(
    :tab,
    "night",
    each(
      saved.replace("[5]", "[1]"),
      saved.replace("[],", ""),
      saved.replace("[null,2,6]", "[null,2,6,4,4]"),
      saved.replace(`"chalk":[]`, `"chalk":[99]`),
      saved.replace("stake", "knot"),
      "nonsense",
    ),
  )
  tab.reload()
  expect tab.count(css(".tag")) > 7
}

test "the game goes on when nothing can be saved" {
  tab = open_sample([5, 2, 6])
  tab.set_storage_full(true)
  bite(tab, 0, 6)
  expect dice_on(tab, 6) == [5]
}

test "looking away doesn't take back a move that couldn't be saved" {
  tab = open_sample([5, 2, 6])
  bite(tab, 0, 6)
  tab.set_storage_full(true)
  bite(tab, 2, 2)
  tab.hide()
  tab.show()
  expect dice_on(tab, 6) == [5] and dice_on(tab, 2) == [6]
}

const warning = "This game can't be saved, so reloading will lose it."

fn warnings(tab: BrowserTab) -> Int {
  tab.texts(css("[data-kind]")).count(text => text.contains(warning))
}

// No woven net is as small as the sample.
fn shows_fresh_net(tab: BrowserTab) -> Bool {
  tab.count(css(".tag")) > 7 and tab.count(css(".filled")) == 0 and tab.is_visible("Turn 1 of 10")
}

test "with storage full, the page warns once, and a reload gives a fresh net" {
  tab = open_sample([5, 2, 6])
  tab.set_storage_full(true)
  bite(tab, 0, 6)
  expect tab.is_visible(warning) and warnings(tab) == 1
  bite(tab, 2, 2)
  expect tab.count(css("#strand-2.broken")) == 1 and warnings(tab) == 1
  tab.reload()
  expect shows_fresh_net(tab)
}

test "once a save works again, a reload carries on" {
  tab = open_sample([5, 2, 6])
  tab.set_storage_full(true)
  bite(tab, 0, 6)
  tab.set_storage_full(false)
  bite(tab, 2, 2)
  tab.reload()
  expect dice_on(tab, 6) == [5] and dice_on(tab, 2) == [6] and hand(tab) == [0, 2, 0]
}

test "going back doesn't return a die that a later visit placed and couldn't save" {
  (tab, later_visit) = (open_sample([5, 2, 6]), open_sample([5, 2, 6]))
  later_visit.set_storage_full(true)
  bite(later_visit, 0, 6)
  go_back(tab, later_visit.stored(:tab, "night"))
  expect shows_fresh_net(tab)
}

test "a game that was saved before storage filled outlasts reloads, with no warning" {
  tab = open_sample([5, 2, 6])
  bite(tab, 0, 6)
  tab.set_storage_full(true)
  for _ in 0..2 {
    tab.reload()
    expect dice_on(tab, 6) == [5] and warnings(tab) == 0
  }
}

test "the warning comes again only after a save has worked" {
  tab = open_sample([])
  for (is_full, shown) in [(true, 1), (true, 0), (false, 0), (true, 1), (true, 0)] {
    tab.set_storage_full(is_full)
    tab.click(css("#end-turn"))
    expect warnings(tab) == shown
    wait(11s)
  }
}

data Attempt { move: Move, has_room: Bool }
type Attempts = List<Attempt> where it.size <= 4
type Return = reload | back | wake_earlier_visit

test "whichever saves fail, a return shows the latest move or a fresh net" (
  attempts: Attempts,
  way: Return,
) {
  set_time_limit(5m)
  rolls: List<Face> = [5, 2, 6, 1, 3, 5, 4, 6, 2]
  tab = open_sample(rolls)
  tab.set_frame_rate(2)

  // A visit to the same address would leave nothing to go back to.
  if way == :back { tab.visit("/?again") }
  var latest = Night(:snare, 1, sample_game(rolls)), is_saved = true
  for attempt in attempts {
    tab.set_storage_full(not attempt.has_room)
    move = attempt.move.on_sample_net()
    if not make_move(edit latest, move) { continue }
    click_move(tab, move)
    wait(600ms)
    is_news = is_saved and not attempt.has_room
    expect warnings(tab) == if is_news { 1 } else { 0 }
    if is_news { tab.click("Dismiss") }
    is_saved = attempt.has_room
  }

  var returned = tab
  match way {
    :reload => tab.reload()
    :back => tab.back()
    :wake_earlier_visit => {
      returned = open_sample(rolls)
      go_back(returned, tab.stored(:tab, "night"))
    }
  }

  if is_saved { expect_game(returned, latest) } else { expect shows_fresh_net(returned) }
}
