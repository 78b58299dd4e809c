// How things stand in a game that's under way.
import ./cuts { Cut, cheapest_at_prices }
import ./game { Game }

// The cut that's missing the fewest dice, given the bites so far.
pub fn nearest_cut(game: Game) -> Cut {
  missing = List.filled_by(game.strands.size, at => u16(game.dice_missing(at)))
  cheapest_at_prices(game.strands, missing)
}
