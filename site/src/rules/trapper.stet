// Which strands the trapper eyes and tars. Game calls on him as he comes, and as each turn ends.
import json { Json }
import ./cuts { cheapest_at_prices, cheapest_cut, price_of, printed_dice, spares }
import ./freedom { frees_lion }
import ./game { Game, bites_per_turn, empty_slots, turn_count }
import ./net { Strand }

pub type Deed = tarred(Int) | held_back(Int)

pub data Trapper {
  tarred: List<Int> = [],
  // The strand that he eyed as this turn began, even if a bite has saved it since.
  target: Int? = none,
  // What he did just before this turn, or as he was called into it.
  deed: Deed? = none,
}

pub Trapper is Json

// Whether this many bites could fill some cut that uses no tarred strand.
pub spec fn has_way_out(game: Game, tarred: [Int], bites: Int) -> Bool {
  any cut: List<Int> {
    frees_lion(game.strands, cut) and spares(cut, tarred) and empty_slots(game, cut) <= bites
  }
}

// The fewest empty slots on such a cut, or none if the tar alone would hold the lion.
pub fn shortfall(game: Game, tarred: [Int]) -> Int? {
  require every at in tarred { 0 <= at < game.strands.size }
  claim terminates
  claim never panics
  claim every bites: Int {
    (result is some(dice) and dice <= bites) == has_way_out(game, tarred, bites)
  }

  prices = List.filled_by(game.strands.size, at => u16(game.dice_missing(at)))
  prove every cut: List<Int> { price_of(prices, cut) == empty_slots(game, cut) }
  cheapest_at_prices(game.strands, prices, tarred)?.price
}

// What the shortfall would be if he tarred one more strand. The spec functions below need this. A
// list that they join has no limit on its size, so they can't pass it to `shortfall` themselves.
fn shortfall_with(game: Game, tarred: [Int], strand: Int) -> Int? {
  require every at in tarred { 0 <= at < game.strands.size }
  require 0 <= strand < game.strands.size
  claim terminates
  claim never panics
  claim every bites: Int {
    (result is some(dice) and dice <= bites) == has_way_out(game, tarred + [strand], bites)
  }

  shortfall(game, tarred + [strand])
}

// Whether a strand is beside the lion, and some cheapest cut does without it.
spec fn is_spare(strands: [Strand], at: Int) -> Bool {
  (strands[at].from == :lion or strands[at].to == :lion) and any cut: List<Int> {
    frees_lion(strands, cut)
      and not cut.has(at)
      and printed_dice(strands, cut) == cheapest_cut(strands).dice
  }
}

pub spec fn is_first_tar_in_fresh_game(strands: [Strand], tarred: [Int]) -> Bool {
  every at in 0..strands.size {
    tarred.has(at)
      == (is_spare(strands, at) and every earlier in 0..at { not is_spare(strands, earlier) })
  }
}

// In a game that has bites, a spare strand may have a die, or be on every nearest cut.
spec fn is_still_spare(game: Game, at: Int) -> Bool {
  is_spare(game.strands, at)
    and game.bites[at].is_empty()
    and shortfall_with(game, [], at) == shortfall(game, [])
}

pub spec fn is_first_tar_in_any_game(game: Game, tarred: [Int]) -> Bool {
  every at in 0..game.strands.size {
    tarred.has(at)
      == (is_still_spare(game, at) and every earlier in 0..at { not is_still_spare(game, earlier) })
  }
}

// How far tarring a strand would raise the shortfall. It's 0 for one that has tar or a die, or that
// would leave these bites no way out.
spec fn threat(game: Game, tarred: [Int], bites: Int, at: Int) -> Int {
  if tarred.has(at) or not game.bites[at].is_empty() { return 0 }
  now = shortfall(game, tarred) else return 0
  raised = shortfall_with(game, tarred, at) else return 0
  if raised <= bites { raised - now } else { 0 }
}

// He eyes the first of the greatest threats, if there's any threat at all.
pub spec fn is_right_target(game: Game, tarred: [Int], bites: Int, target: Int?) -> Bool {
  match target {
    none => every at in 0..game.strands.size { threat(game, tarred, bites, at) <= 0 }
    some(chosen) => 0 <= chosen < game.strands.size
      and threat(game, tarred, bites, chosen) > 0
      and every at in 0..game.strands.size {
        if at < chosen {
          threat(game, tarred, bites, at) < threat(game, tarred, bites, chosen)
        } else {
          threat(game, tarred, bites, at) <= threat(game, tarred, bites, chosen)
        }
      }
  }
}

// He tars beside the lion, where that costs the player nothing, and doesn't eye a strand yet.
pub fn make_first_tar_in_any_game(game: Game) -> Trapper {
  claim never panics
  claim is_first_tar_in_any_game(game, result.tarred)
  claim result == Trapper {}
    or any at in 0..game.strands.size { result == Trapper { tarred: [at], deed: :tarred(at) } }

  counts = game.strands.map(strand => u16(strand.need.count))
  cheapest = cheapest_cut(game.strands).dice
  now = shortfall(game, [])
  for at, strand in game.strands {
    invariant every earlier in 0..at { not is_still_spare(game, earlier) }

    if (strand.from == :lion or strand.to == :lion)
        and game.bites[at].is_empty()
        and cheapest_at_prices(game.strands, counts, [at])?.price == cheapest
        and shortfall_with(game, [], at) == now {
      return Trapper { tarred: [at], deed: :tarred(at) }
    }
  }

  Trapper {}
}

// He comes to a game that has no dice on it, where the shortfall is the cheapest cut's count.
pub fn arrive_in_fresh_game(game: Game) -> Trapper {
  proved require every dice in game.bites { dice.is_empty() }
  claim never panics
  claim is_first_tar_in_fresh_game(game.strands, result.tarred)
  claim every at in result.tarred { 0 <= at < game.strands.size }
  claim has_way_out(game, result.tarred, cheapest_cut(game.strands).dice)
  claim is_right_target(game, result.tarred, 20, result.target)
  claim if result.deed is some(:tarred(at) | :held_back(at)) { 0 <= at < game.strands.size }

  prove every cut: List<Int> { empty_slots(game, cut) == printed_dice(game.strands, cut) }
  prove shortfall(game, []) == cheapest_cut(game.strands).dice
  prove every at in 0..game.strands.size { is_still_spare(game, at) == is_spare(game.strands, at) }

  var trapper = make_first_tar_in_any_game(game)
  trapper.target = choose_target(game, trapper.tarred, turn_count * bites_per_turn)
  trapper
}

// He finishes the turn that `game` is on, and begins the next.
pub fn Trapper.after_turn(self, game: Game) -> Trapper {
  require every at in @tarred { 0 <= at < game.strands.size }
  require if @target is some(at) { 0 <= at < game.strands.size }
  spec bites_after_this_turn = 2 * (9 - game.turns_done)
  claim never panics
  claim if @target is some(at) and game.bites[at].is_empty() {
    if has_way_out(game, @tarred + [at], bites_after_this_turn) {
      result.tarred == @tarred + [at] and result.deed == :tarred(at)
    } else {
      result.tarred == @tarred and result.deed == :held_back(at)
    }
  } else {
    result.tarred == @tarred and result.deed is none
  }

  claim if game.turns_done < 8 {
    is_right_target(game, result.tarred, bites_after_this_turn, result.target)
  } else {
    result.target is none
  }

  turns_to_come = turn_count - 1 - game.turns_done
  bites = turns_to_come * bites_per_turn
  var next = Trapper { tarred: @tarred }
  if @target is some(at) and game.bites[at].is_empty() {
    if shortfall_with(game, @tarred, at) is some(raised) and raised <= bites {
      next.tarred.push(at)
      next.deed = :tarred(at)
    } else {
      next.deed = :held_back(at)
    }
  }

  if turns_to_come > 1 { next.target = choose_target(game, next.tarred, bites) }
  next
}

fn choose_target(game: Game, tarred: [Int], bites: Int) -> Int? {
  require every at in tarred { 0 <= at < game.strands.size }
  claim never panics
  claim is_right_target(game, tarred, bites, result)

  var target: Int? = none
  now = try shortfall(game, tarred)
  var highest = now
  for at, dice in game.bites {
    invariant every seen in 0..at { threat(game, tarred, bites, seen) <= highest - now }
    invariant if target is some(chosen) {
      0 <= chosen < at
        and highest > now
        and threat(game, tarred, bites, chosen) == highest - now
        and every seen in 0..chosen { threat(game, tarred, bites, seen) < highest - now }
    } else {
      highest == now
    }

    if tarred.has(at) or not dice.is_empty() { continue }
    if shortfall_with(game, tarred, at) is some(raised) and highest < raised <= bites {
      (target, highest) = (at, raised)
    }
  }

  target
}

// What he sees depends only on the net and its dice.
pub proof fn same_net_same_ways(one: Game, other: Game) {
  require one.strands == other.strands and one.bites == other.bites
  claim every cut: List<Int> { empty_slots(one, cut) == empty_slots(other, cut) }
}

pub proof fn same_net_same_target(one: Game, other: Game, tarred: [Int], bites: Int, target: Int?) {
  require one.strands == other.strands and one.bites == other.bites
  require tarred.size <= Size.max_items() and every at in tarred { 0 <= at < one.strands.size }
  require is_right_target(one, tarred, bites, target)
  claim is_right_target(other, tarred, bites, target)

  prove shortfall(one, tarred) == shortfall(other, tarred)
  prove every at in 0..one.strands.size {
    threat(one, tarred, bites, at) == threat(other, tarred, bites, at)
  }
}
