import ./moves { Move }
import ./samples { sample_game }

test "a strand keeps its bites from turn to turn, and breaks with the last one" {
  var game = sample_game([5, 1, 1, 1, 4, 1])
  expect game.bite(0, 6)
  expect game.hand == [none, 1, 1] and game.broken() == []
  expect game.end_turn()
  expect game.bite(1, 6)
  expect game.bites[6] == [5, 4] and game.broken() == [6]
}

test "a die is refused if it doesn't fit, is spent, or names no strand" {
  var game = sample_game([6, 6, 2])
  expect not game.bite(2, 6)
  expect game.bite(0, 2)
  expect not game.bite(0, 5)
  expect not game.bite(1, 2)
  expect not game.bite(1, 7) and not game.bite(1, -1) and not game.bite(3, 5)
}

test "a reroll throws only the dice in the hand, and there are three for the whole game" {
  var game = sample_game([6, 1, 1, 5, 2, 3])
  expect game.bite(0, 2) and game.reroll()
  expect game.hand == [none, 2, 3]
  expect game.reroll() and game.end_turn() and game.reroll()
  expect not game.reroll()
}

test "the thirteen throws of a full game show all of its rolls, each once" (rolls: Rolls) {
  var game = sample_game(rolls)
  var seen = copy game.hand
  for throw in 1..13 {
    expect if throw is 1 | 5 | 12 { game.reroll() } else { game.end_turn() }
    seen += game.hand
  }

  expect seen == rolls.map(face => some(face))
}

test "after two bites, the third die can't be placed or rerolled" {
  var game = sample_game([1, 1, 1])
  expect game.bite(0, 5) and game.bite(1, 5) and not game.bite(2, 5)
  expect not game.reroll() and game.rerolls_left == 3
}

test "the hunters return when the tenth turn ends" {
  var game = sample_game([])
  for _ in 0..9 { expect game.end_turn() }
  for _ in 0..3 { expect game.reroll() }
  expect game.status() == :playing
  expect game.end_turn()
  expect game.status() == :caught and not game.end_turn()
}

test "the bite that completes a cut ends the game at once" {
  var game = sample_game([6, 1, 1, 4, 4, 5])
  expect game.bite(0, 2) and game.bite(1, 4) and game.end_turn() and game.bite(2, 6)
  expect game.status() == :playing
  expect game.bite(0, 6)
  expect game.status() == :freed
  expect not game.bite(1, 3) and not game.reroll() and not game.end_turn()
}

test "no run of moves places more dice than the turns gave" (run: List<Move>, dice: List<Face>) {
  var game = sample_game(dice)
  for move in run {
    // From -1 to 7, so that some bites name no die or no strand.
    _ = move.wrapped(9, 9, first: -1).make_in(edit game)
    expect game.dice_placed() + game.bites_left <= 2 * (game.turns_done + 1)
  }
}
