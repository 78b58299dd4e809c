import ./bot
import ./game { roll_count }
import ./need { Face }
import ./samples { a, sample_game, strand }
import ./weave { weave }

fn trapped(strands: List<Strand>) -> Game {
  Game(strands, List.filled(roll_count, Face(1)), has_trapper: true)
}

test "he tars a strand beside the lion, and eyes the one that would cost most" {
  var game = sample_game([5, 2, 6], has_trapper: true)
  expect game.tarred() == [0] and game.eyed() == 6
  expect shortfall(game, [0]) == 4 and shortfall(game, [0, 6]) == 6
  expect not game.bite(0, 0) and game.bites_left == 2
}

test "one die saves a strand, and he eyes no other until the next turn" {
  var game = sample_game([5, 2, 6, 6, 4, 3, 1, 3, 3], has_trapper: true)
  expect game.bite(0, 6) and game.eyed() is none
  expect game.end_turn() and game.tarred() == [0] and game.eyed() == 2
  expect shortfall(game, [0, 2]) == shortfall(game, [0, 4])
  expect game.bite(0, 2) and game.bite(1, 6) and game.end_turn() and game.eyed() == 4
  expect game.bite(0, 4) and game.status() == :freed
}

test "left alone, he tars until one more strand would leave no cut" {
  var game = sample_game([], has_trapper: true)
  expect game.reroll() and game.eyed() == 6
  expect game.end_turn() and game.tarred() == [0, 6] and game.eyed() == 2
  while game.end_turn() { expect game.tarred() == [0, 6, 2] and game.eyed() is none }
  expect shortfall(game, game.tarred()) == 9
}

test "he tars the strand that he eyed, even if other bites have made that harmless" {
  var game = sample_game([1, 1, 1], has_trapper: true)
  expect game.bite(0, 1) and game.bite(1, 1) and shortfall(game, [0]) == shortfall(game, [0, 6])
  expect game.end_turn() and game.tarred() == [0, 6]
}

test "he holds back if the turns to come wouldn't have enough bites" {
  var game = trapped(weave(:great, 1))
  expect game.tarred() == [17] and shortfall(game, [17]) == 17 and game.eyed() == 0
  expect shortfall(game, [17, 0]) == 19 and shortfall(game, [17, 23]) == 19
  expect game.end_turn()
    and game.trapper == Trapper { tarred: [17], target: 6, deed: :held_back(0) }
  expect shortfall(game, [17, 6]) == 18
}

test "he tars if they'd have just enough" {
  var game = trapped(weave(:great, 7))
  expect game.tarred() == [0] and game.eyed() == 9
  expect shortfall(game, [0]) == 16 and shortfall(game, [0, 9]) == 18
  expect game.end_turn() and game.tarred() == [0, 9] and game.eyed() is none
}

test "he has no first tar if every cheapest cut uses every strand beside the lion" {
  game = trapped([strand(:lion, a, 1, :odd), strand(a, :stake(0), 2, :odd)])
  expect game.tarred() == [] and game.eyed() == 0
}

test "he eyes a strand on turn 9, and none on turn 10" {
  // Tarring the first strand would raise the shortfall from 1 to 2, which the last turn allows.
  var game = trapped([strand(:lion, a, 1, :odd), strand(a, :stake(0), 2, :odd)])
  for turns_done in 0..10 {
    expect Trapper {}.after_turn(game).target == if turns_done + 2 <= 9 { some(0) } else { none }
    expect game.end_turn()
  }
}

test "he eyes nothing once the lion is free" {
  var game = trapped([strand(:lion, a, 1, :odd), strand(a, :stake(0), 2, :odd)])
  expect game.eyed() == 0 and game.bite(0, 1) and game.eyed() == 0
  expect game.bite(1, 1) and game.status() == :freed and game.eyed() is none
}

test "a game without him has no tar and no eye" {
  var game = sample_game([])
  loop {
    expect game.tarred() == [] and game.eyed() is none
    if not game.end_turn() { break }
  }
}

test "called, he tars at once, and eyes nothing until the next turn" {
  var game = sample_game([5, 2, 6])
  expect game.call_trapper() and game.trapper == Trapper { tarred: [0], deed: :tarred(0) }
  expect game.hand == [5, 2, 6] and game.bites_left == 2 and game.rerolls_left == 3
  expect game.reroll() and game.eyed() is none
  expect game.end_turn() and game.tarred() == [0] and game.eyed() == 6
}

test "he can be called once, on turns 1 to 5" {
  (turn, has_trapper) = (each(1..=11), each(false, true))
  var game = sample_game([], has_trapper)
  for _ in 1..turn { expect game.end_turn() }
  expect game.call_trapper() == (turn <= 5 and not has_trapper)
  expect not game.call_trapper() and game.has_trapper() == (turn <= 5 or has_trapper)
}

test "he can't be called once the lion is free" {
  var game = Game([strand(:lion, :stake(0), 1, :odd)], List.filled(roll_count, Face(1)))
  expect game.can_call_trapper() and game.bite(0, 0) and not game.call_trapper()
}

test "called, he passes over a strand that has a die" {
  var game = sample_game([5])
  expect game.bite(0, 0) and game.call_trapper() and game.tarred() == [1]
}

test "called, he tars nothing if each strand beside the lion has a die" {
  var game = sample_game([5, 1])
  expect game.bite(0, 0) and game.bite(1, 1) and game.call_trapper() and game.trapper == Trapper {}
  expect game.end_turn() and game.tarred() == []
}

test "called, he passes over a strand whose tar would raise the shortfall" {
  var game = sample_game([1, 2, 4, 3])
  expect game.bite(0, 0) and game.bite(1, 0) and game.end_turn() and game.bite(0, 0)
  expect shortfall(game, []) == 3 and shortfall(game, [1]) == 4
  expect game.call_trapper() and game.tarred() == []
}

test "called, he leaves a strand that every cheapest cut uses, though bites have gone round it" {
  strands = [strand(:lion, a, 1, :odd), strand(a, :stake(0), 2, :odd)]
  var game = Game(strands, List.filled(roll_count, Face(1)))
  expect game.bite(0, 1) and shortfall(game, [0]) == shortfall(game, [])
  expect game.call_trapper() and game.tarred() == []
}

test "called, he doesn't take the last way out, as his usual first tar would" {
  expect trapped(weave(:great, 118)).tarred() == [0]

  // Turn 5 begins with 12 bites left in the game.
  var game = bot.played_out(:great, 118, turns: 4)
  expect game.bites[0].is_empty() and shortfall(game, []) == 10 and shortfall(game, [0]) == 15
  expect game.call_trapper() and shortfall(game, game.tarred()) == 10
}
