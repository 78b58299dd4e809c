// A game, with the net that it's played on. This is what a tab keeps across a reload.
import json { Json }
import ./rules/game { Game, Rolls, roll_count }
import ./rules/need { Face }
import ./rules/weave { Level, NetNumber, max_net_number, weave }

// `chalk` has the strands that the player has marked as a plan.
pub data Night { level: Level, number: NetNumber, game: Game, chalk: List<Int> = [] }
pub Night is Json { is_saved = true }

pub fn any_number() -> NetNumber { NetNumber(1 + Random.below(max_net_number)) }

// The number settles the net, but the dice are always new.
pub fn deal(level: Level, number: NetNumber) -> Night {
  Night { level, number, game: Game(weave(level, number), roll_all()) }
}

pub fn Night.retried(self) -> Night {
  Night { level: @level, number: @number, game: Game(@game.strands, roll_all()) }
}

pub fn Night.toggle_chalk(edit self, strand: Int) {
  if @chalk.has(strand) { @chalk.retain(other => other != strand) } else { @chalk.push(strand) }
}

fn roll_all() -> Rolls { List.filled_by(roll_count, _ => Face(1 + Random.below(6))) }
