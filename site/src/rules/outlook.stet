// How things stand in a game: its nearest cut, the bites left, a plan, and which strands are slack.
import ./cuts { cheapest_at_prices, price_of, printed_dice, spares }
import ./freedom { find_hold, frees_lion, is_tether, no_path_leaves }
import ./game { Game, bites_per_turn, empty_slots, turn_count }
import ./net { End, Region, Strand, is_inside, with_knot }

// An empty slot outweighs all the dice that a game could place, so those only break ties.
const empty_slot_price = 32

spec fn filled_slots(game: Game, cut: [Int]) -> Int {
  range_list(0, game.strands.size).sum(at => if cut.has(at) { game.bites[at].size } else { 0 })
}

// A cut that frees the lion and uses no tarred strand.
pub spec fn is_open(game: Game, cut: [Int]) -> Bool {
  frees_lion(game.strands, cut) and spares(cut, game.tarred())
}

pub data NearestCut { strands: List<Int>, dice_missing: Int }

// The open cut that's missing the fewest dice, given the bites so far. Of several, it's the one
// with the lowest printed count, so a strand that broke for nothing isn't part of it.
pub fn nearest_cut(game: Game) -> NearestCut {
  claim never panics
  claim is_open(game, result.strands)
  claim every at in result.strands { 0 <= at < game.strands.size }
  claim result.dice_missing == empty_slots(game, result.strands)
  claim every other: List<Int> {
    if is_open(game, other) { result.dice_missing <= empty_slots(game, other) }
  }

  claim every other: List<Int> {
    if is_open(game, other) and empty_slots(game, other) == result.dice_missing {
      printed_dice(game.strands, result.strands) <= printed_dice(game.strands, other)
    }
  }

  prices = List.filled_by(game.strands.size, at => {
    u16(empty_slot_price * game.dice_missing(at) + game.bites[at].size)
  })

  prove every cut: List<Int> {
    price_of(prices, cut) == empty_slot_price * empty_slots(game, cut) + filled_slots(game, cut)
  }

  prove every cut: List<Int> {
    printed_dice(game.strands, cut) == empty_slots(game, cut) + filled_slots(game, cut)
  }

  prove range_list(0, game.bites.size).sum(at => game.bites[at].size)
    == game.bites.sum(dice => dice.size)
  prove every cut: List<Int> {
    filled_slots(game, cut) <= range_list(0, game.bites.size).sum(at => game.bites[at].size)
  }

  prove every cut: List<Int> { 0 <= filled_slots(game, cut) < empty_slot_price }
  cut = cheapest_at_prices(game.strands, prices, game.tarred()) else panic("every cut is tarred")
  NearestCut { dice_missing: game.dice_missing_from(cut.strands), strands: cut.strands }
}

pub fn bites_left_in_game(game: Game) -> Int {
  if game.status() != :playing { return 0 }
  game.bites_left + (turn_count - 1 - game.turns_done) * bites_per_turn
}

// `leak` has the strands of a path that would still hold the lion, and is empty if there's none.
pub data Plan { dice_missing: Int, leak: List<Int> }

spec fn traces(strands: [Strand], cut: [Int], path: [End], leak: [Int]) -> Bool {
  is_tether(strands, cut, path) and every at in 0..strands.size {
    leak.has(at)
      == (not cut.has(at)
        and any step in 1..path.size { strands[at].joins(path[step - 1], path[step]) })
  }
}

// What would come of biting through all the chalked strands.
pub fn weigh_plan(game: Game, chalked: [Int]) -> Plan {
  spec gone = game.broken() + chalked
  claim result.dice_missing == empty_slots(game, chalked)

  // It shows no leak exactly when the plan would free him.
  claim result.leak.is_empty() == frees_lion(game.strands, gone)
  claim every at in result.leak { 0 <= at < game.strands.size and not gone.has(at) }

  // A leak is all the strands that are left along one tether, and no others.
  claim result.leak.is_empty() or any path: [End] { traces(game.strands, gone, path, result.leak) }

  cut = game.broken() + chalked
  leak: List<Int> = match find_hold(game.strands, cut) {
    :tethered(path) => strands_along(game.strands, cut, path)
    :loose(region) => {
      prove every path: [End] { not is_tether(game.strands, cut, path) } by {
        no_path_leaves(game.strands, cut, region, path)
      }

      []
    }
  }

  Plan { dice_missing: game.dice_missing_from(chalked), leak }
}

// The unbroken strands of a tether.
fn strands_along(strands: [Strand], cut: [Int], path: [End]) -> List<Int> {
  proved require is_tether(strands, cut, path)
  claim not result.is_empty() and traces(strands, cut, path, result)
  claim every at in result { 0 <= at < strands.size and not cut.has(at) }

  var found = List<Int>()
  for at, strand in strands {
    invariant every seen in found { 0 <= seen < at }
    invariant every seen in 0..at {
      found.has(seen) == (not cut.has(seen) and is_on_path(strands[seen], path))
    }

    if not cut.has(at) and is_on_path(strand, path) { found.push(at) }
  }

  found
}

fn is_on_path(strand: Strand, path: [End]) -> Bool {
  any step in 1..path.size { strand.joins(path[step - 1], path[step]) }
}

fn positions(game: Game) -> List<Int> { List.filled_by(game.strands.size, at => Int(at)) }

// The unbroken strands that lie on no path from the lion to a stake, and so aren't worth a bite.
pub fn slack_strands(game: Game) -> List<Int> {
  var taut = Set<Int>()
  _ = pull(game, :lion, 0, edit taut)
  positions(game).filter(at => not game.is_broken(at) and not taut.has(at))
}

// Follows every path from `here` that avoids the knots already passed, and notes the strands of
// those that reach a stake. Returns whether any does.
fn pull(game: Game, here: End, passed: Region, edit taut: Set<Int>) -> Bool {
  var is_held = false
  for at, strand in game.strands {
    if (strand.from != here and strand.to != here) or game.is_broken(at) { continue }
    next = if strand.from == here { strand.to } else { strand.from }
    if is_inside(next, passed) { continue }
    if next is :knot(knot) and not pull(game, next, with_knot(passed, knot), edit taut) { continue }
    taut.add(at)
    is_held = true
  }

  is_held
}
