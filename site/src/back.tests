import json
import test_tabs { wait }
import ./helpers {
  bite, click_move, dice_on, expect_game, go_back, hand, make_move, open_sample, shows_fresh_net,
}
import ./night { Night }
import ./rules/moves { Move }
import ./rules/need { Face }
import ./rules/samples { sample_game }

with test_tabs

test "going back to an earlier visit doesn't return a placed die to the hand" {
  (tab, later_visit) = (open_sample([5, 2, 6]), open_sample([5, 2, 6]))
  bite(later_visit, 0, 6)
  go_back(tab, later_visit.stored(:tab, "night"))
  expect hand(tab) == [0, 2, 6] and dice_on(tab, 6) == [5]
}

type Step = here(Move) | in_later_visit(Move) | reload | look_away
type Steps = List<Step> where it.size <= 6

test "however a tab is left and returned to, it shows every move made in it" (steps: Steps) {
  set_time_limit(5m)
  rolls: List<Face> = [5, 2, 6, 1, 3, 5, 4, 6, 2]
  tab = open_sample(rolls)
  tab.set_frame_rate(2)
  var latest = Night(:snare, 1, sample_game(rolls))
  for step in steps {
    match step {
      :here(move) => {
        if not make_move(edit latest, move.on_sample_net()) { continue }
        click_move(tab, move.on_sample_net())
      }
      :in_later_visit(move) => if make_move(edit latest, move.on_sample_net()) {
        go_back(tab, json.encode(latest))
      }
      :reload => tab.reload()
      :look_away => go_back(tab, tab.stored(:tab, "night"))
    }

    wait(600ms)
    expect_game(tab, latest)
    if latest.game.status() != :playing { return }
  }
}

test "looking away doesn't take back a move that couldn't be saved" {
  tab = open_sample([5, 2, 6])
  bite(tab, 0, 6)
  tab.set_storage_full(true)
  bite(tab, 2, 2)
  tab.hide()
  tab.show()
  expect dice_on(tab, 6) == [5] and dice_on(tab, 2) == [6]
}

test "going back doesn't return a die that a later visit placed and couldn't save" {
  (tab, later_visit) = (open_sample([5, 2, 6]), open_sample([5, 2, 6]))
  later_visit.set_storage_full(true)
  bite(later_visit, 0, 6)
  go_back(tab, later_visit.stored(:tab, "night"))
  expect shows_fresh_net(tab)
}
