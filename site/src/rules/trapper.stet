// Which strands the trapper eyes and tars. Game calls on him as it begins, and as each turn ends.
import json { Json }
import ./cuts { cheapest_at_prices, price_of, spares }
import ./freedom { frees_lion }
import ./game { Game, bites_per_turn, empty_slots, turn_count }
import ./net { Strand }

pub type Deed = tarred(Int) | held_back(Int)

pub data Trapper {
  tarred: List<Int> = [],
  // The strand that he eyed as this turn began, even if a bite has saved it since.
  target: Int? = none,
  // What he did just before this turn.
  deed: Deed? = none,
}

pub Trapper is Json

// Whether this many bites could fill some cut that uses no tarred strand.
pub spec fn has_way_out(game: Game, tarred: [Int], bites: Int) -> Bool {
  any cut: List<Int> {
    frees_lion(game.strands, cut) and spares(cut, tarred) and empty_slots(game, cut) <= bites
  }
}

// The fewest empty slots on such a cut, or none if the tar alone would hold the lion.
pub fn shortfall(game: Game, tarred: [Int]) -> Int? {
  require every at in tarred { 0 <= at < game.strands.size }
  claim every bites: Int {
    (result is some(dice) and dice <= bites) == has_way_out(game, tarred, bites)
  }

  prices = List.filled_by(game.strands.size, at => u16(game.dice_missing(at)))
  prove every cut: List<Int> { price_of(prices, cut) == empty_slots(game, cut) }
  cheapest_at_prices(game.strands, prices, tarred)?.dice
}

// What the shortfall would be if he tarred one more strand.
pub fn shortfall_with(game: Game, tarred: [Int], strand: Int) -> Int? {
  shortfall(game, tarred + [strand])
}

fn is_beside_lion(strand: Strand) -> Bool { strand.from == :lion or strand.to == :lion }

// He comes to a game that has no dice on it, where the shortfall is the cheapest cut's count.
pub fn arrive(game: Game) -> Trapper {
  cheapest = shortfall(game, [])
  var trapper = Trapper {}
  for at, strand in game.strands {
    if is_beside_lion(strand) and shortfall(game, [at]) == cheapest {
      trapper = Trapper { tarred: [at], deed: :tarred(at) }
      break
    }
  }

  trapper.target = choose_target(game, trapper.tarred, turn_count * bites_per_turn)
  trapper
}

// He finishes the turn that `game` is on, and begins the next.
pub fn Trapper.after_turn(self, game: Game) -> Trapper {
  turns_to_come = turn_count - 1 - game.turns_done
  bites = turns_to_come * bites_per_turn
  var next = Trapper { tarred: @tarred }
  if @target is some(at) and game.bites[at].is_empty() {
    if shortfall_with(game, @tarred, at) is some(raised) and raised <= bites {
      next.tarred.push(at)
      next.deed = :tarred(at)
    } else {
      next.deed = :held_back(at)
    }
  }

  if turns_to_come > 1 { next.target = choose_target(game, next.tarred, bites) }
  next
}

fn choose_target(game: Game, tarred: [Int], bites: Int) -> Int? {
  var target: Int? = none
  var highest = try shortfall(game, tarred)
  for at, dice in game.bites {
    if tarred.has(at) or not dice.is_empty() { continue }
    if shortfall_with(game, tarred, at) is some(raised) and highest < raised <= bites {
      (target, highest) = (at, raised)
    }
  }

  target
}
