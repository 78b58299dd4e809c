import test_tabs { BrowserTab, css, wait }
import ./helpers { bite, end_turn, open_night, open_sample, record_lines }
import ./night { Night }
import ./rules/need { Face }
import ./rules/samples { sample_game }

with test_tabs

type Stars = Int where 0 <= it <= 3

// Games on the sample net, with each turn's two bites as a face and a strand.
table bites_for(stars: Stars) -> List<[(Face, Int); 2]> {
  0 => [[(6, 2), (1, 4)]]
  1 => [[(1, 0), (2, 0)], [(3, 0), (2, 3)], [(4, 3), (1, 4)], [(4, 6), (5, 6)]]
  2 => [[(3, 5), (3, 5)], [(3, 5), (5, 6)], [(2, 3), (4, 6)]]
  3 => [[(6, 2), (1, 4)], [(5, 6), (4, 6)]]
}

// Plays a game to its ending in a new tab, with the sample net standing in for one of this size.
fn finish_game(level: Level, stars: Stars) -> BrowserTab {
  turns = bites_for(stars)
  rolls: List<Face> = turns.flat_map(turn => [turn[0].0, turn[1].0, 1])
  tab = open_night(Night(level, 1, sample_game(rolls)))
  tab.set_frame_rate(2)
  for turn in 0..if stars == 0 { 10 } else { turns.size } {
    if turns.get(turn) is some(bites) {
      for place, (_, strand) in bites { bite(tab, place, strand) }
    }

    if not tab.is_visible(css(".ending")) { end_turn(tab) }
  }

  expect tab.is_visible(css(".ending")) and tab.count(css(".earned")) == stars
  tab
}

test "a win with one star counts as freed" {
  tab = finish_game(:snare, 1)
  expect tab.texts(css(".summary"))
    == ["You freed him on turn 4, after 8 bites. Your cut took 4 dice more than the cheapest."]
  expect record_lines(tab)[0] == "Freed 1 of 1, 0 with three stars"
}

test "every result is counted for what it is, and only under its own size" {
  set_time_limit(2m)
  games: List<(Stars, Text)> = [
    (1, "Freed 1 of 1, 0 with three stars"),
    (0, "Freed 1 of 2, 0 with three stars"),
    (3, "Freed 2 of 3, 1 with three stars"),
    (2, "Freed 3 of 4, 1 with three stars"),
    (3, "Freed 4 of 5, 2 with three stars"),
  ]
  var lines = List.filled(3, Text("No games finished yet"))
  for (stars, line) in games {
    for at, level in Level.all {
      tab = finish_game(level, stars)
      lines[at] = line
      expect record_lines(tab) == lines
      tab.close()
    }
  }
}

test "a record that an earlier release saved is added to" {
  earlier = open_sample([])
  earlier.store(:local, "record", `{"levels":{"great":{"finished":7,"freed":4,"perfect":2}}}`)
  expect record_lines(finish_game(:great, 1))[2] == "Freed 5 of 8, 2 with three stars"
}

test "a result that couldn't be saved is saved with the next one" {
  tab = open_sample([])
  tab.set_storage_full(true)
  for _ in 0..10 { end_turn(tab) }
  tab.set_storage_full(false)
  tab.click("Retry this net")
  wait(1s)
  for _ in 0..10 { end_turn(tab) }
  tab.reload()
  expect record_lines(tab)[0] == "Freed 0 of 2, 0 with three stars"
}
