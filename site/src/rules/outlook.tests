import random
import ./freedom { is_free }
import ./game { roll_count }
import ./need { Face }
import ./samples { sample_game, strand }

test "bites can bring a dearer cut nearer than the cheapest" {
  var game = sample_game([3, 3])
  expect nearest_cut(game) == NearestCut { strands: [2, 4, 6], dice_missing: 4 }
  expect game.bite(0, 5) and game.bite(1, 5)
  expect nearest_cut(game) == NearestCut { strands: [5, 6], dice_missing: 3 }
}

test "a plan counts the dice still missing, and finds the path that it leaves" {
  var game = sample_game([3, 6])
  expect game.bite(0, 5) and game.bite(1, 2)
  expect weigh_plan(game, [5]) == Plan { dice_missing: 2, leak: [1, 6] }
  expect weigh_plan(game, [1, 6]) == Plan { dice_missing: 5, leak: [0, 3, 4, 5] }
  expect weigh_plan(game, [4, 6]) == Plan { dice_missing: 3, leak: [] }
}

test "a strand goes slack when it's cut off from the lion" {
  var game = sample_game([6, 1])
  expect game.bite(0, 2) and slack_strands(game) == []
  expect game.bite(1, 4) and slack_strands(game) == [5]
}

test "a strand goes slack when it leads to no stake" {
  var game = sample_game([6])
  expect game.bite(0, 2) and game.end_turn() and game.bite(0, 3) and game.bite(1, 3)
  expect slack_strands(game) == [0]
}

const few_ends: List<End> = [:lion, :knot(0), :knot(5), :knot(11), :stake(0), :stake(1)]

// Eight strands that are tied at random, even in loops or side by side, with up to three broken.
fn tangle(seed: Int) -> Game {
  var rng = random.new(seed)
  strands = List.filled_by(8, _ => strand(few_ends[rng.below(6)], few_ends[rng.below(6)], 1, :odd))
  var game = Game(strands, List.filled(roll_count, Face(1)))
  for at in 0..rng.below(4) { _ = game.bite(0, at) and game.end_turn() }
  game
}

test "a strand is slack exactly when breaking it could never be what frees him" (seed: Int) {
  game = tangle(seed)
  var decisive = Set<Int>()
  for chosen in 0..(1 << 8) {
    cut = game.broken() + positions(game).filter(at => (chosen >> at) & 1 == 1)
    if is_free(game.strands, cut) { continue }
    for at in 0..8 {
      if is_free(game.strands, cut + [at]) { decisive.add(at) }
    }
  }

  expect slack_strands(game)
    == positions(game).filter(at => not game.is_broken(at) and not decisive.has(at))
}

test "a plan's red path would hold him all by itself" (seed: Int) {
  game = tangle(seed)
  leak = weigh_plan(game, [6, 7]).leak
  others = positions(game).filter(at => not leak.has(at))
  expect is_free(game.strands, others) == is_free(game.strands, game.broken() + [6, 7])
}
