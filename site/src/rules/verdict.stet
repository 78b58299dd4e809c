// The closing comparison.
import ./cuts { Cut, cheapest_cut, printed_dice, spares }
import ./freedom { frees_lion, more_cuts_free_him_too }
import ./game { Game, empty_slots }
import ./need { is_met }
import ./outlook { is_open, nearest_cut }

// `yours` is the cut that freed the lion, or else the one without tar that came nearest to it. Both
// cuts are counted by what's printed on their strands, and the cheapest ignores tar.
pub data Verdict { yours: Cut, cheapest: Cut, dice_short: Int }

spec fn is_bitten_through(game: Game, cut: [Int]) -> Bool {
  every at in 0..game.strands.size {
    if cut.has(at) { is_met(game.strands[at].need, game.bites[at]) }
  }
}

pub fn judge(game: Game) -> Verdict {
  claim never panics
  claim result.cheapest == cheapest_cut(game.strands)
  claim is_open(game, result.yours.strands)
  claim every at in result.yours.strands { 0 <= at < game.strands.size }
  claim result.yours.dice == printed_dice(game.strands, result.yours.strands)

  // A winner's cut is the cheapest among the broken strands.
  claim if game.status() == :freed {
    is_bitten_through(game, result.yours.strands) and every other: List<Int> {
      if frees_lion(game.strands, other) and is_bitten_through(game, other) {
        result.yours.dice <= printed_dice(game.strands, other)
      }
    }
  }

  // The shortfall is what that cut still lacks, and no cut without tar lacks less.
  claim result.dice_short == empty_slots(game, result.yours.strands)
  claim every other: List<Int> {
    if is_open(game, other) { result.dice_short <= empty_slots(game, other) }
  }

  // Win or lose, nobody is charged for a dearer cut than another that was just as near.
  claim every other: List<Int> {
    if is_open(game, other) and empty_slots(game, other) == result.dice_short {
      result.yours.dice <= printed_dice(game.strands, other)
    }
  }

  // Every win earns a star, and nothing else does. No winner is told that they fell short, and
  // nobody that they beat the cheapest cut.
  claim (result.stars() > 0) == (game.status() == :freed)
  claim (result.dice_short == 0) == (game.status() == :freed)
  claim result.yours.dice >= result.cheapest.dice

  strands = nearest_cut(game).strands
  prove every cut: List<Int> {
    (empty_slots(game, cut) == 0) == is_bitten_through(game, cut)
  } by {
    full_is_bitten_through(game, cut)
  }

  prove is_bitten_through(game, game.broken())

  // A tarred strand has no dice, so tar never stands in a winner's way.
  prove every cut: List<Int> {
    if is_bitten_through(game, cut) { spares(cut, game.tarred()) }
  }

  prove empty_slots(game, strands) >= 0

  // A cut that's bitten through is among the broken strands, so it's a win.
  prove if is_bitten_through(game, strands) { frees_lion(game.strands, game.broken()) } by {
    more_cuts_free_him_too(game.strands, strands, game.broken())
  }

  Verdict {
    dice_short: game.dice_missing_from(strands),
    yours: Cut { dice: cuts.dice_on(game.strands, strands), strands },
    cheapest: cheapest_cut(game.strands),
  }
}

proof fn full_is_bitten_through(game: Game, cut: [Int]) {
  claim (empty_slots(game, cut) == 0) == is_bitten_through(game, cut)

  prove every at in 0..game.strands.size {
    (game.bites[at].size == game.strands[at].need.count)
      == is_met(game.strands[at].need, game.bites[at])
  } by {
    if game.bites[at].size == game.strands[at].need.count {
      need.full_sets_meet_the_need(game.strands[at].need, game.bites[at])
    }
  }
}

pub fn Verdict.extra_dice(self) -> Int { @yours.dice - @cheapest.dice }

pub fn Verdict.stars(self) -> Int {
  claim if @dice_short > 0 { result == 0 }
  claim if @dice_short == 0 and @yours.dice >= @cheapest.dice {
    result
      == if @yours.dice == @cheapest.dice {
        3
      } else if @yours.dice <= @cheapest.dice + 2 {
        2
      } else {
        1
      }
  }

  if @dice_short > 0 { return 0 }
  match @extra_dice() {
    0 => 3
    1 | 2 => 2
    else => 1
  }
}
