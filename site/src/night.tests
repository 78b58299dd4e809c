import json
import test_tabs { css, wait }
import ./helpers { end_turn, hand, open_sample }
import ./rules/net { End }
import ./rules/samples { sample_game, strand }

// This is what the first release saved, on the second turn of a game on the sample net.
const first_save = `{"level":"snare","number":1,"game":{"strands":[`
  + `{"from":"lion","to":{"knot":0},"need":{"count":3,"pattern":"run"}},`
  + `{"from":"lion","to":{"knot":1},"need":{"count":3,"pattern":"odd"}},`
  + `{"from":{"knot":0},"to":{"knot":4},"need":{"count":1,"pattern":{"exactly":6}}},`
  + `{"from":{"knot":0},"to":{"knot":1},"need":{"count":2,"pattern":"even"}},`
  + `{"from":{"knot":1},"to":{"knot":4},"need":{"count":1,"pattern":"low"}},`
  + `{"from":{"knot":4},"to":{"stake":0},"need":{"count":3,"pattern":"alike"}},`
  + `{"from":{"knot":1},"to":{"stake":1},"need":{"count":2,"pattern":{"total":9}}}],`
  + `"bites":[[],[],[6],[],[],[],[5]],"hand":[null,2,3],`
  + `"turns_done":1,"bites_left":1,"rerolls_left":2,`
  + `"rolls":[5,2,6,6,3,5,1,2,3,4,4,4,4,4,4,4,4,4,4,4,4,4,4,4,4,4,4,4,4,4,4,4,4,4,4,4,4,4,4]},`
  + `"chalk":[4]}`

test "a game that the first release saved carries on" {
  night = json.decode<Night>(first_save)
  expect night.game.hand == [none, 2, 3] and night.game.broken() == [2] and night.chalk == [4]
  expect not night.game.has_trapper()
}

test "the page carries that game on with no trapper" with test_tabs {
  tab = open_sample([])
  tab.store(:tab, "night", first_save)
  tab.reload()
  for turn in 2..=10 {
    expect tab.is_visible("Turn {turn} of 10") and tab.count(css(".tarred, .eyed")) == 0
    end_turn(tab)
  }

  tab.click("New net")
  expect not tab.is_checked("With the trapper")
}

// Whether that save is still read once a piece of it has been replaced.
fn is_read_with(piece: Str, replacement: Str) -> Bool {
  expect first_save.contains(piece)
  json.try_decode<Night>(first_save.replace(piece, replacement)) is not none
}

test "a saved hand has to be what's left of the latest throw" {
  hand = each("[null,2,3,4,4]", "[null,2]", "[]", "[null,2,6]", "[null,3,5]", "[1,2,3]")
  expect not is_read_with("[null,2,3]", hand)
  expect is_read_with("[null,2,3]", "[1,null,3]")
}

test "a saved game can't have more bites, or fewer, than its turns and its hand account for" {
  expect not is_read_with(`"bites_left":1`, `"bites_left":2`)
  expect not is_read_with("[6],[],[],[],[5]", "[],[],[],[],[]")
  expect not is_read_with("[[],[],[6]", "[[],[1,1],[6]")
  expect is_read_with("[[],[],[6]", "[[],[1],[6]")
}

test "saved chalk has to be on strands of the net" {
  expect is_read_with(`"chalk":[4]`, `"chalk":[0,6]`)
  expect not is_read_with(`"chalk":[4]`, each(`"chalk":[4,99]`, `"chalk":[7]`, `"chalk":[-1]`))
}

test "a tarred strand loses its chalk, and takes none" {
  var night = Night(:snare, 1, sample_game([], has_trapper: true))
  for at in [0, 2, 6, 4] { night.toggle_chalk(at) }
  expect night.chalk == [2, 6, 4]
  expect night.end_turn() and night.chalk == [2, 4]
  expect json.decode<Night>(json.encode(night)) == night
}

fn is_read_with_trapper(trapper: Str) -> Bool {
  is_read_with(`"rerolls_left":2`, `"rerolls_left":2,"trapper":` + trapper)
}

// That save has dice on strands 2 and 6, and chalk on 4.
test is_read_with_trapper {
  `{"tarred":[0],"target":3,"deed":{"held_back":6}}` => true
  `{"tarred":[0],"target":6}`                        => true
  `{"tarred":[6]}`                                   => false
  `{"tarred":[4]}`                                   => false
  `{"tarred":[7]}`                                   => false
  `{"tarred":[0],"target":0}`                        => false
  `{"target":-1}`                                    => false
  `{"deed":{"tarred":7}}`                            => false
}

test "a save isn't read if its tar alone would hold the lion" {
  saved = json.encode(Night(:snare, 1, sample_game([], has_trapper: true)))
  expect json.try_decode<Night>(saved.replace(`"tarred":[0]`, `"tarred":[0,2]`)) is not none
  expect json.try_decode<Night>(saved.replace(`"tarred":[0]`, `"tarred":[0,2,5]`)) is none
}

// Whether a save is read that's on the first turn of a snare, whose strands have these ends.
fn is_net_read(ties: [(End, End)]) -> Bool {
  strands = json.encode(ties.map(((from, to)) => strand(from, to, 1, :odd)))
  bites = json.encode(List.filled(ties.size, List<Int>()))
  rolls = json.encode(List.filled(roll_count, 1))
  turn = `"hand":[1,1,1],"turns_done":0,"bites_left":2,"rerolls_left":3`
  game = "\"strands\":{strands},\"bites\":{bites},\"rolls\":{rolls},{turn}"
  json.try_decode<Night>(`{"level":"snare","number":1,"game":{` + game + `}}`) is not none
}

test "a saved net has to hold the lion, and fit the board" {
  tether = (End.lion, End.stake(0))
  expect is_net_read([tether]) and is_net_read(List.filled(19, tether))
  expect not is_net_read([]) and not is_net_read([(:lion, :knot(0))])
  expect not is_net_read(List.filled(20, tether)) and not is_net_read([tether, (:lion, :lion)])
}

test "every pair of faces comes up about as often as any other" {
  var times = List.filled(36, 0)
  for _ in 0..1800 {
    rolls = roll_all()
    for at in 0..38 by 2 { times[6 * (rolls[at] - 1) + rolls[at + 1] - 1] += 1 }
  }

  // Each is due 950 times, and this allows five standard deviations.
  for count in times { expect 800 <= count <= 1100 }
}

test "the page shows all six faces, and a retry has new dice" with test_tabs {
  tab = open_sample([])
  var games = List<List<Int>>()
  for _ in 0..4 {
    var shown = List<Int>()
    for _ in 0..10 {
      shown += hand(tab)
      end_turn(tab)
    }

    expect not games.has(shown)
    games.push(shown)
    tab.click("Retry this net")
    wait(1s)
  }

  // The first game had the sample's dice, and the page rolled the others.
  for face in 1..=6 { expect games[1..].any(dice => dice.has(face)) }
}
