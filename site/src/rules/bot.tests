// A fair player, for checking that nets can be won. It gnaws at whichever cut looks quickest, and
// spreads the dice that don't fit there over the rest.
import random
import ./cuts { cheapest_at_prices }
import ./game { Game, roll_count, turn_count }
import ./moves { Move }
import ./need { Face, Need }
import ./weave { Level, NetNumber, weave }

// About how many dice have to be thrown to finish a strand.
fn effort(need: Need, dice: List<Face>) -> F64 {
  if dice.size == need.count { return 0.0 }
  next = need.next_faces(dice)
  (6.0 + next.sum(face => effort(need, dice + [face]))) / F64(next.size)
}

pub fn choose(game: Game) -> Move {
  if game.bites_left == 0 { return :end_turn }
  efforts = List.filled_by(game.strands.size, at => effort(game.strands[at].need, game.bites[at]))
  prices = efforts.map(dice => u16((dice * 10.0).to_int_clamped(0, 999)))
  plan = cheapest_at_prices(game.strands, prices, game.tarred()) else panic("there's no cut")
  var options = List<(Bool, F64, Move)>()
  for place, die in game.hand {
    face = die else continue
    for at, strand in game.strands {
      if not game.fits(face, at) { continue }
      gain = efforts[at] - effort(strand.need, game.bites[at] + [face])
      options.push((plan.strands.has(at), gain + efforts[at] / 4.0, :bite(place, at)))
    }
  }

  best = options.max_by(option => (option.0, option.1))
  if best is some((true, _, bite)) { return bite }
  is_urgent = game.turns_done >= turn_count - 4
  if is_urgent and game.rerolls_left > 0 { return :reroll }
  if best is some((_, _, bite)) { bite } else { :end_turn }
}

pub fn played_out(
  level: Level,
  number: NetNumber,
  has_trapper: Bool = false,
  turns: Int = turn_count,
) -> Game {
  var rng = random.new(-number)
  rolls = List.filled_by(roll_count, _ => Face(rng.between(1, 6)))
  var game = Game(weave(level, number), rolls, has_trapper)
  while game.status() == :playing and game.turns_done < turns {
    move = choose(game)
    _ = move.make_in(edit game)
  }

  game
}
