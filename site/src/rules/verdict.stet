// The closing comparison.
import ./cuts { Cut, cheapest_at_prices, cheapest_cut, price_of, printed_dice }
import ./freedom { frees_lion, more_cuts_free_him_too }
import ./game { Game, empty_slots }
import ./need { is_met }
import ./outlook { nearest_cut }

// `yours` is the cut that freed the lion, or else the one that came nearest to it. Both cuts are
// counted by what's printed on their strands.
pub data Verdict { yours: Cut, cheapest: Cut, dice_short: Int }

spec fn is_bitten_through(game: Game, cut: [Int]) -> Bool {
  every at in 0..game.strands.size {
    if cut.has(at) { is_met(game.strands[at].need, game.bites[at]) }
  }
}

pub fn judge(game: Game) -> Verdict {
  claim never panics
  claim result.cheapest == cheapest_cut(game.strands)
  claim frees_lion(game.strands, result.yours.strands)
  claim every at in result.yours.strands { 0 <= at < game.strands.size }
  claim result.yours.dice == printed_dice(game.strands, result.yours.strands)

  // A winner's cut is the cheapest among the broken strands.
  claim if game.status() == :freed {
    is_bitten_through(game, result.yours.strands) and every other: List<Int> {
      if frees_lion(game.strands, other) and is_bitten_through(game, other) {
        result.yours.dice <= printed_dice(game.strands, other)
      }
    }
  }

  // The shortfall is what that cut still lacks, and no cut lacks less.
  claim result.dice_short == empty_slots(game, result.yours.strands)
  claim every other: List<Int> {
    if frees_lion(game.strands, other) { result.dice_short <= empty_slots(game, other) }
  }

  // Win or lose, nobody is charged for a dearer cut than another that was just as near.
  claim every other: List<Int> {
    if frees_lion(game.strands, other) and empty_slots(game, other) == result.dice_short {
      result.yours.dice <= printed_dice(game.strands, other)
    }
  }

  // Every win earns a star, and nothing else does. No winner is told that they fell short, and
  // nobody that they beat the cheapest cut.
  claim (result.stars() > 0) == (game.status() == :freed)
  claim (result.dice_short == 0) == (game.status() == :freed)
  claim result.yours.dice >= result.cheapest.dice

  strands = if game.status() == :freed { winning_cut(game) } else { nearest_cut(game).strands }
  prove (empty_slots(game, strands) == 0) == is_bitten_through(game, strands)
  prove if is_bitten_through(game, strands) { frees_lion(game.strands, game.broken()) } by {
    more_cuts_free_him_too(game.strands, strands, game.broken())
  }

  Verdict {
    dice_short: game.dice_missing_from(strands),
    yours: Cut { dice: cuts.dice_on(game.strands, strands), strands },
    cheapest: cheapest_cut(game.strands),
  }
}

// This is dearer than all the strands that a game's bites could break.
const out_of_reach = 10_000

// This is the cheapest cut among the broken strands, so one that broke for nothing isn't counted.
fn winning_cut(game: Game) -> List<Int> {
  proved require frees_lion(game.strands, game.broken())
  claim frees_lion(game.strands, result) and is_bitten_through(game, result)
  claim every at in result { 0 <= at < game.strands.size }
  claim every other: List<Int> {
    if frees_lion(game.strands, other) and is_bitten_through(game, other) {
      printed_dice(game.strands, result) <= printed_dice(game.strands, other)
    }
  }

  prices = List.filled_by(game.strands.size, at => {
    if game.is_broken(at) { u16(game.strands[at].need.count) } else { out_of_reach }
  })

  prove every cut: List<Int> {
    if is_bitten_through(game, cut) { price_of(prices, cut) == printed_dice(game.strands, cut) }
  }

  prove every cut: List<Int> {
    if not is_bitten_through(game, cut) { price_of(prices, cut) >= out_of_reach }
  }

  prove price_of(prices, game.broken())
    <= range_list(0, game.bites.size).sum(at => game.bites[at].size)
  prove range_list(0, game.bites.size).sum(at => game.bites[at].size)
    == game.bites.sum(dice => dice.size)
  prove price_of(prices, game.broken()) < out_of_reach
  cheapest_at_prices(game.strands, prices).strands
}

pub fn Verdict.extra_dice(self) -> Int { @yours.dice - @cheapest.dice }

pub fn Verdict.stars(self) -> Int {
  claim if @dice_short > 0 { result == 0 }
  claim if @dice_short == 0 and @yours.dice >= @cheapest.dice {
    result
      == if @yours.dice == @cheapest.dice {
        3
      } else if @yours.dice <= @cheapest.dice + 2 {
        2
      } else {
        1
      }
  }

  if @dice_short > 0 { return 0 }
  match @extra_dice() {
    0 => 3
    1 | 2 => 2
    else => 1
  }
}
