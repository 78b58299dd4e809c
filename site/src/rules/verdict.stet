// The closing comparison.
import ./cuts { Cut, cheapest_at_prices, cheapest_cut }
import ./freedom { frees_lion }
import ./game { Game }

// `yours` is the cut that freed the lion, or else the one that came nearest to it. Both cuts are
// counted by what's printed on their strands.
pub data Verdict { yours: Cut, cheapest: Cut, dice_short: Int }

pub fn judge(game: Game) -> Verdict {
  claim result.cheapest == cheapest_cut(game.strands)
  claim frees_lion(game.strands, result.yours.strands)

  strands = cheapest_at_prices(game.strands, prices_for_your_cut(game)).strands
  Verdict {
    dice_short: strands.sum(at => game.dice_missing(at)),
    yours: Cut { dice: cuts.dice_on(game.strands, strands), strands },
    cheapest: cheapest_cut(game.strands),
  }
}

// This is dearer than all of a net's strands together.
const out_of_reach = 10_000

// A winner's cut is the cheapest among the broken strands, so one that broke for nothing isn't
// counted. A loser's is the one that lacks the fewest dice.
fn prices_for_your_cut(game: Game) -> List<u16> {
  has_won = game.status() == :freed
  List.filled_by(game.strands.size, at => {
    if not has_won { return u16(game.dice_missing(at)) }
    if game.is_broken(at) { u16(game.strands[at].need.count) } else { out_of_reach }
  })
}

pub fn Verdict.extra_dice(self) -> Int { @yours.dice - @cheapest.dice }

pub fn Verdict.stars(self) -> Int {
  if @dice_short > 0 { return 0 }
  match @extra_dice() {
    0 => 3
    1 | 2 => 2
    else => 1
  }
}
