// A game, with the net that it's played on. This is what a tab keeps across a reload.
import json { Json }
import ./rules/freedom { is_free }
import ./rules/game { Game, Rolls, keeps_bites, roll_count }
import ./rules/need { Face }
import ./rules/net { Strand }
import ./rules/weave { Level, NetNumber, max_net_number, weave }

// A saved night is tested against these claims and Game's, and isn't read if it breaks one.
pub type Night {
  pub readonly level: Level,
  pub readonly number: NetNumber,
  pub readonly game: Game,
  // The strands that the player has marked as a plan.
  pub readonly chalk: List<Int> = [],
}
  claim is_playable(@level, @game.strands)
  claim every at in @chalk { 0 <= at < @game.strands.size }
  claim every at in @chalk { not @game.tarred().has(at) }
  // A night stays on its net.
  claim every method {
    @level == old @level and @number == old @number and @game.strands == old @game.strands
  }
  // Game's claims cover its own moves. These stop a night from swapping it for an earlier game.
  claim every method except [bite, reroll, end_turn, call_trapper] { identical(@game, old @game) }
  claim every method {
    keeps_bites(old @game.bites, @game.bites)
      and @game.turns_done >= old @game.turns_done
      and @game.rerolls_left <= old @game.rerolls_left
  }

pub Night is Json { is_saved = true }

// Whether a net can be drawn on the board, and holds the lion to begin with.
fn is_playable(level: Level, strands: [Strand]) -> Bool {
  strands.size <= level.most_strands
    and strands.all(strand => strand.from != strand.to)
    and not is_free(strands, [])
}

pub fn Night.new(level: Level, number: NetNumber, take game: Game) -> Night {
  proved require is_playable(level, game.strands)

  Night { level, number, game }
}

pub fn any_number() -> NetNumber { NetNumber(1 + Random.below(max_net_number)) }

// The number settles the net, but the dice are always new.
pub fn deal(level: Level, number: NetNumber, has_trapper: Bool) -> Night {
  claim result.level == level and result.number == number
  claim result.game.strands == weave(level, number)
  claim last roll_all returned rolls
    and result.game == Game(result.game.strands, rolls, has_trapper)

  Night(level, number, Game(weave(level, number), roll_all(), has_trapper))
}

pub fn Night.retried(self) -> Night {
  claim result.level == @level and result.number == @number
  claim last roll_all returned rolls
    and result.game == Game(@game.strands, rolls, @game.has_trapper())

  Night(@level, @number, Game(@game.strands, roll_all(), @game.has_trapper()))
}

// Whether the player would lose anything if this gave way to another game.
pub fn Night.is_under_way(self) -> Bool {
  @game.status() == :playing
    and (@game.dice_placed() > 0 or @game.throws() > 0 or not @chalk.is_empty())
}

// Each move does to the night's game just what Game's own does, and gives the same answer.
pub fn Night.bite(edit self, place: Int, strand: Int) -> Bool {
  claim (result, @game) == after_bite(old @game, place, strand)

  @game.bite(place, strand)
}

pub fn Night.reroll(edit self) -> Bool {
  claim (result, @game) == after_reroll(old @game)

  @game.reroll()
}

pub fn Night.end_turn(edit self) -> Bool {
  claim (result, @game) == after_end_turn(old @game)
  claim every at: Int {
    @chalk.has(at) == (old @chalk.has(at) and not @game.tarred().has(at))
  }

  is_accepted = @game.end_turn()
  take_chalk_off_tar(edit @chalk, @game)
  is_accepted
}

pub fn Night.call_trapper(edit self) -> Bool {
  claim (result, @game) == after_call(old @game)
  claim every at: Int {
    @chalk.has(at) == (old @chalk.has(at) and not @game.tarred().has(at))
  }

  claim if @is_under_way() { old @is_under_way() }

  is_accepted = @game.call_trapper()
  take_chalk_off_tar(edit @chalk, @game)
  is_accepted
}

// This isn't a method, since a night that has chalk on tar breaks its claims and can't be passed
// on.
fn take_chalk_off_tar(edit chalk: List<Int>, game: Game) {
  tarred = game.tarred()
  chalk.retain(at => not tarred.has(at))
}

spec fn after_bite(game: Game, place: Int, strand: Int) -> (Bool, Game) {
  var after = game
  is_accepted = after.bite(place, strand)
  (is_accepted, after)
}

spec fn after_reroll(game: Game) -> (Bool, Game) {
  var after = game
  is_accepted = after.reroll()
  (is_accepted, after)
}

spec fn after_end_turn(game: Game) -> (Bool, Game) {
  var after = game
  is_accepted = after.end_turn()
  (is_accepted, after)
}

spec fn after_call(game: Game) -> (Bool, Game) {
  var after = game
  is_accepted = after.call_trapper()
  (is_accepted, after)
}

pub fn Night.toggle_chalk(edit self, strand: Int) {
  require 0 <= strand < @game.strands.size

  if @game.tarred().has(strand) { return }
  if @chalk.has(strand) { @chalk.retain(other => other != strand) } else { @chalk.push(strand) }
}

pub fn Night.clear_chalk(edit self) { @chalk = [] }

fn roll_all() -> Rolls {
  // The dice are fair: each has a draw of its own among six numbers, which stand for the six faces.
  claim before Random.below(choices) { choices == 6 }
  claim Random.below.calls.size == result.size
  claim every at in 0..result.size { Random.below.calls[at].result == result[at] - 1 }

  List.filled_by(roll_count, _ => Face(1 + Random.below(6)))
}
