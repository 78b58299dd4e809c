// The closing comparison.
import ./cuts { Cut, cheapest_at_prices, cheapest_cut }
import ./game { Game }
import ./outlook { nearest_cut }

// `yours` is the cut that freed the lion, or else the one that came nearest to it. Both cuts are
// counted by what's printed on their strands.
pub data Verdict { yours: Cut, cheapest: Cut, dice_short: Int }

pub fn judge(game: Game) -> Verdict {
  claim result.cheapest == cheapest_cut(game.strands)

  strands = if game.status() == :freed {
    winning_cut(game).strands
  } else {
    nearest_cut(game).strands
  }

  Verdict {
    dice_short: strands.sum(at => game.dice_missing(at)),
    yours: Cut { dice: cuts.dice_on(game.strands, strands), strands },
    cheapest: cheapest_cut(game.strands),
  }
}

// This is dearer than all of a net's strands together.
const out_of_reach: u16 = 10_000

// The cheapest cut among the broken strands, so a strand that broke for nothing isn't counted.
fn winning_cut(game: Game) -> Cut {
  prices = List.filled_by(game.strands.size, at => {
    if game.is_broken(at) { u16(game.strands[at].need.count) } else { out_of_reach }
  })

  cheapest_at_prices(game.strands, prices)
}

pub fn Verdict.extra_dice(self) -> Int { @yours.dice - @cheapest.dice }

pub fn Verdict.stars(self) -> Int {
  if @dice_short > 0 { return 0 }
  match @extra_dice() {
    0 => 3
    1 | 2 => 2
    else => 1
  }
}
