// A slow trapper, written from the rules in README.md. It tries every set of strands, and shares
// only `is_free` with the real one.
import random { Rng }
import ./freedom { is_free }
import ./game { Game, roll_count }
import ./need { Count, Face }
import ./net { End, Strand }
import ./outlook { nearest_cut }
import ./samples { strand }

type Model {
  cuts: List<List<Int>>,
  counts: List<Int>,
  slots: List<Int>,
  tarred: List<Int> = [],
  is_here: Bool = false,
}

fn Model.new(strands: [Strand]) -> Model {
  positions = List.filled_by(strands.size, at => Int(at))
  sets =
    List.filled_by(1 << strands.size, chosen => positions.filter(at => (chosen >> at) & 1 == 1))
  counts = strands.map(one => Int(one.need.count))
  Model { cuts: sets.filter(set => is_free(strands, set)), counts, slots: counts }
}

fn Model.arrive(edit self, strands: [Strand]) {
  lowest = @cuts.map(cut => cut.sum(at => @counts[at])).min()
  cheapest = @cuts.filter(cut => cut.sum(at => @counts[at]) == lowest)
  @tarred = List
    .filled_by(strands.size, at => Int(at))
    .filter(at => strands[at].from == :lion or strands[at].to == :lion)
    .filter(at => cheapest.any(cut => not cut.has(at)))
    .filter(at => @slots[at] == @counts[at] and @shortfall([at]) == @shortfall([]))
  @tarred.truncate(1)
  @is_here = true
}

const out_of_reach = 1000

fn Model.shortfall(self, more_tar: [Int]) -> Int {
  clean = @cuts.filter(cut => not cut.any(at => @tarred.has(at) or more_tar.has(at)))
  clean.map(cut => cut.sum(at => @slots[at])).min() else out_of_reach
}

fn Model.eye(self, turn: Int) -> Int? {
  if turn > 9 or not @is_here { return none }
  List
    .filled_by(@slots.size, at => Int(at))
    .filter(at => not @tarred.has(at) and @slots[at] == @counts[at])
    .filter(at => @shortfall([]) < @shortfall([at]) <= 2 * (11 - turn))
    .min_by(at => (-@shortfall([at]), at))
}

const few_ends: List<End> = [:lion, :knot(0), :knot(5), :knot(7), :knot(11), :stake(0), :stake(1)]

// Nine strands that are tied at random, either way round, and that all take a 1.
fn tangle(edit rng: Rng) -> List<Strand> {
  loop {
    strands = List.filled_by(9, _ => {
      strand(few_ends[rng.below(7)], few_ends[rng.below(7)], Count(rng.between(1, 3)), :odd)
    })

    if not is_free(strands, []) { return strands }
  }
}

// If he isn't there from the start, the player tries now and then to call him, even too late.
fn compare_whole_game(seed: Int, has_trapper: Bool) {
  var rng = random.new(seed)
  strands = tangle(edit rng)
  var game = Game(strands, List.filled(roll_count, Face(1)), has_trapper)
  var model = Model(strands)
  if has_trapper { model.arrive(strands) }
  for turn in 1..=10 {
    var eyed = model.eye(turn)
    expect game.tarred() == model.tarred and game.eyed() == eyed
    for place in 0..rng.below(3) {
      at = if eyed is some(chosen) and rng.chance(0.3) { chosen } else { rng.below(9) }
      fits = model.slots[at] > 0 and not model.tarred.has(at)
      expect game.bite(place, at) == fits
      if fits { model.slots[at] -= 1 }
      if fits and eyed == at { eyed = none }
      expect (game.status() == :freed) == (model.shortfall([]) == 0)
      expect nearest_cut(game).dice_missing == model.shortfall([])
      if game.status() == :freed { return }
      if rng.chance(0.2) { _ = game.reroll() }
      expect game.tarred() == model.tarred and game.eyed() == eyed
    }

    if not has_trapper and rng.chance(0.3) {
      is_heard = turn <= 5 and not model.is_here
      expect game.call_trapper() == is_heard
      if is_heard { model.arrive(strands) }
      expect game.tarred() == model.tarred and game.eyed() == eyed
    }

    if eyed is some(at) and model.shortfall([at]) <= 2 * (10 - turn) { model.tarred.push(at) }
    expect game.end_turn()
  }

  expect game.tarred() == model.tarred and game.eyed() is none
}

test "he eyes, tars and holds back as a slow model does, through a whole game" (seed: Int) {
  set_time_limit(2m)
  compare_whole_game(seed, true)
}

test "he does as the model does in a game that he's called into" (seed: Int) {
  set_time_limit(2m)
  compare_whole_game(seed, false)
}
