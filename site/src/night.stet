// A game, with the net that it's played on. This is what a tab keeps across a reload.
import json { Json }
import ./rules/game { Game, roll_count }
import ./rules/need { Face }
import ./rules/weave { Level, NetNumber, max_net_number, weave }

pub data Night { level: Level, number: NetNumber, game: Game }
pub Night is Json { is_saved = true }

pub fn any_number() -> NetNumber { NetNumber(1 + Random.below(max_net_number)) }

// The number settles the net, but the dice are always new.
pub fn deal(level: Level, number: NetNumber) -> Night {
  rolls = List.filled_by(roll_count, _ => Face(1 + Random.below(6)))
  Night { level, number, game: Game(weave(level, number), rolls) }
}
