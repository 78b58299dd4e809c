// A player's move, as the tests generate it or the bot chooses it.
import ./game { Game }

pub type Move = bite(place: Int, strand: Int) | reroll | end_turn

pub fn Move.make_in(self, edit game: Game) -> Bool {
  match self {
    :bite(place, strand) => game.bite(place, strand)
    :reroll => game.reroll()
    :end_turn => game.end_turn()
  }
}

// A generated bite may have any numbers at all, and would nearly always be refused. This wraps them
// round, to so many places and strands that count up from `first`.
pub fn Move.wrapped(self, places: Int, strands: Int, first: Int = 0) -> Move {
  :bite(place, strand) = self else return self
  :bite(first + place.floor_mod(places), first + strand.floor_mod(strands))
}

pub fn Move.on_sample_net(self) -> Move { @wrapped(3, 7) }
