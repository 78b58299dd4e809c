import ./samples { sample_game }

test "bites can bring a dearer cut nearer than the cheapest" {
  var game = sample_game([3, 3])
  expect nearest_cut(game) == Cut { strands: [2, 4, 6], dice: 4 }
  expect game.bite(0, 5) and game.bite(1, 5)
  expect nearest_cut(game) == Cut { strands: [5, 6], dice: 3 }
}

test "a plan counts the dice still missing, and finds the path that it leaves" {
  var game = sample_game([3, 6])
  expect game.bite(0, 5) and game.bite(1, 2)
  expect weigh_plan(game, [5]) == Plan { dice_missing: 2, leak: [1, 6] }
  expect weigh_plan(game, [1, 6]) == Plan { dice_missing: 5, leak: [0, 3, 4, 5] }
  expect weigh_plan(game, [4, 6]) == Plan { dice_missing: 3, leak: [] }
}

test "a strand goes slack when it's cut off from the lion" {
  var game = sample_game([6, 1])
  expect game.bite(0, 2) and slack_strands(game) == []
  expect game.bite(1, 4) and slack_strands(game) == [5]
}

test "a strand goes slack when it leads to no stake" {
  var game = sample_game([6])
  expect game.bite(0, 2) and game.end_turn() and game.bite(0, 3) and game.bite(1, 3)
  expect slack_strands(game) == [0]
}
