import json

// This is what the first release saved, on the second turn of a game on the sample net.
const first_save = `{"level":"snare","number":1,"game":{"strands":[`
  + `{"from":"lion","to":{"knot":0},"need":{"count":3,"pattern":"run"}},`
  + `{"from":"lion","to":{"knot":1},"need":{"count":3,"pattern":"odd"}},`
  + `{"from":{"knot":0},"to":{"knot":4},"need":{"count":1,"pattern":{"exactly":6}}},`
  + `{"from":{"knot":0},"to":{"knot":1},"need":{"count":2,"pattern":"even"}},`
  + `{"from":{"knot":1},"to":{"knot":4},"need":{"count":1,"pattern":"low"}},`
  + `{"from":{"knot":4},"to":{"stake":0},"need":{"count":3,"pattern":"alike"}},`
  + `{"from":{"knot":1},"to":{"stake":1},"need":{"count":2,"pattern":{"total":9}}}],`
  + `"bites":[[],[],[6],[],[],[],[5]],"hand":[null,2,3],`
  + `"turns_done":1,"bites_left":1,"rerolls_left":2,`
  + `"rolls":[5,2,6,6,3,5,1,2,3,4,4,4,4,4,4,4,4,4,4,4,4,4,4,4,4,4,4,4,4,4,4,4,4,4,4,4,4,4,4]},`
  + `"chalk":[4]}`

test "a game that the first release saved carries on" {
  night = json.decode<Night>(first_save)
  expect night.game.hand == [none, 2, 3] and night.game.broken() == [2] and night.chalk == [4]
}

// Whether that save is still read once a piece of it has been replaced.
fn is_read_with(piece: Str, replacement: Str) -> Bool {
  expect first_save.contains(piece)
  json.try_decode<Night>(first_save.replace(piece, replacement)) is not none
}

test "a saved hand has to be what's left of the latest throw" {
  hand = each("[null,2,3,4,4]", "[null,2]", "[]", "[null,2,6]", "[null,3,5]", "[1,2,3]")
  expect not is_read_with("[null,2,3]", hand)
  expect is_read_with("[null,2,3]", "[1,null,3]")
}

test "a saved game can't have more bites, or fewer, than its turns and its hand account for" {
  expect not is_read_with(`"bites_left":1`, `"bites_left":2`)
  expect not is_read_with("[6],[],[],[],[5]", "[],[],[],[],[]")
  expect not is_read_with("[[],[],[6]", "[[],[1,1],[6]")
  expect is_read_with("[[],[],[6]", "[[],[1],[6]")
}
