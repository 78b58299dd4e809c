import ./bot { played_out }
import ./need { Face }
import ./samples { sample_game }
import ./trapper

// Plays one bite a turn, with the face that each bite asks for.
fn after_bites(bites: [(Face, Int)]) -> Game {
  var game = sample_game(bites.flat_map(((face, _)) => [face, face, face]))
  for (_, strand) in bites {
    expect game.bite(0, strand)
    _ = game.end_turn()
  }

  game
}

test "a strand that broke for nothing isn't part of your cut" {
  verdict = judge(after_bites([(2, 3), (2, 3), (6, 2), (1, 4), (5, 6), (4, 6)]))
  expect verdict.yours == Cut { strands: [2, 4, 6], dice: 4 } and verdict.stars() == 3
}

test "when the last bite completes two cuts, yours is the cheaper" {
  verdict = judge(after_bites([(3, 5), (3, 5), (3, 5), (6, 2), (1, 4), (5, 6), (4, 6)]))
  expect verdict.yours == Cut { strands: [2, 4, 6], dice: 4 } and verdict.stars() == 3
}

test "a dearer cut earns fewer stars" {
  beside_lion = judge(after_bites([(1, 0), (2, 0), (3, 0), (1, 1), (1, 1), (1, 1)]))
  expect beside_lion.yours == Cut { strands: [0, 1], dice: 6 } and beside_lion.stars() == 2
  winding = judge(after_bites([(1, 0), (2, 0), (3, 0), (2, 3), (2, 3), (1, 4), (5, 6), (4, 6)]))
  expect winding.yours == Cut { strands: [0, 3, 4, 6], dice: 8 } and winding.stars() == 1
}

test "bites change which cut is nearest, but not which is cheapest" {
  verdict = judge(after_bites([(1, 0), (2, 0), (3, 0), (1, 1), (1, 1)]))
  expect verdict.yours == Cut { strands: [0, 1], dice: 6 } and verdict.dice_short == 1
  expect verdict.cheapest == Cut { strands: [2, 4, 6], dice: 4 } and verdict.stars() == 0
}

test "a loser who was just as near to two cuts is shown the cheaper" {
  // Only strand 6 is left, whether he's cut out at 2 and 4, or at 0, 3 and 4.
  verdict = judge(after_bites([(1, 0), (2, 0), (3, 0), (2, 3), (2, 3), (6, 2), (1, 4)]))
  expect verdict.yours == Cut { strands: [2, 4, 6], dice: 4 } and verdict.dice_short == 2
}

test "in whole games, only a win earns stars, and nobody beats the cheapest cut" {
  set_time_limit(2m)
  for number in 1..=25 {
    game = played_out(:great, number)
    verdict = judge(game)
    expect (verdict.stars() > 0) == (game.status() == :freed) and verdict.extra_dice() >= 0
  }
}

test "a loser's nearest cut goes round the tar, and the cheapest cut doesn't" {
  var game = sample_game([], has_trapper: true)
  while game.end_turn() {}
  expect judge(game) == Verdict {
    yours: Cut { strands: [1, 3, 4, 5], dice: 9 },
    cheapest: Cut { strands: [2, 4, 6], dice: 4 },
    dice_short: 9,
  }
}

test "losing a strand to tar can cost a star" {
  var game = sample_game([1, 1, 1, 6, 1, 1, 3, 5, 1, 2, 4], has_trapper: true)
  for (first, second) in [(2, 1), (1, 1), (3, 3)] {
    expect game.end_turn() and game.bite(0, first) and game.bite(1, second)
  }

  verdict = judge(game)
  expect verdict.yours == Cut { strands: [1, 2, 3], dice: 6 } and verdict.stars() == 2
}

test "against the trapper, a player who minds the tar can still win the largest nets" {
  set_time_limit(2m)
  var wins = 0
  for number in 1..=12 {
    game = played_out(:great, number, has_trapper: true)
    verdict = judge(game)
    expect verdict.dice_short == trapper.shortfall(game, game.tarred())
    if verdict.stars() > 0 { wins += 1 }
  }

  expect 0 < wins < 12
}
