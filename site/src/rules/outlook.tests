import ./samples { sample_game }

test "bites can bring a dearer cut nearer than the cheapest" {
  var game = sample_game([3, 3])
  expect nearest_cut(game) == Cut { strands: [2, 4, 6], dice: 4 }
  expect game.bite(0, 5) and game.bite(1, 5)
  expect nearest_cut(game) == Cut { strands: [5, 6], dice: 3 }
}
