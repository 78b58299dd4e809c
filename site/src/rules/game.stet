// One night's gnawing: the turns, the dice and the bites.
import json { Json }
import ./cuts { can_be_cut_sparing }
import ./freedom { frees_lion, is_free }
import ./need { Face }
import ./net { Strand }
import ./trapper {
  Trapper, arrive_in_fresh_game, has_way_out, is_first_tar_in_fresh_game, is_first_tar_in_any_game,
  is_right_target, make_first_tar_in_any_game, same_net_same_target, same_net_same_ways,
}

pub const turn_count = 10
pub const dice_per_turn = 3
pub const bites_per_turn = 2
pub const reroll_count = 3
pub const last_turn_to_call = 5

// Every die that a game could need is rolled at the start, so that the rules need no randomness.
pub const roll_count = (turn_count + reroll_count) * dice_per_turn
pub type Rolls = List<Face> where it.size == roll_count

pub type Status = playing | freed | caught

pub type Game {
  pub readonly strands: List<Strand>,
  // The dice on each strand, in the order that they were placed.
  pub readonly bites: List<List<Face>>,
  // This turn's dice. One that has been placed leaves a gap.
  pub readonly hand: List<Face?>,
  pub readonly turns_done: Int where 0 <= it <= turn_count,
  pub readonly bites_left: Int where 0 <= it <= bites_per_turn,
  pub readonly rerolls_left: Int where 0 <= it <= reroll_count,
  rolls: Rolls,
  pub readonly trapper: Trapper? = none,
}
  claim @bites.size == @strands.size
  claim every at in 0..@strands.size { @strands[at].need.allows(@bites[at]) }
  // The hand has three places until the hunters come, with a gap for each of this turn's bites.
  claim @hand.size == if @turns_done == 10 { 0 } else { 3 }
  claim @hand.count(die => die is none) + @bites_left == 2
  // Those bites are on the net, beside at most two from each earlier turn.
  claim 0 <= dice_among(@bites) - (2 - @bites_left) <= 2 * @turns_done
  // Each throw has its own three rolls, one for each place in the hand.
  claim every place in 0..@hand.size {
    @hand[place] is none
      or @hand[place] == @rolls.get(3 * throws_after(@turns_done, @rerolls_left) + place)
  }
  // No strand has both tar and a die, and some cut has no tar.
  claim if @trapper is some(him) {
    can_be_cut_sparing(@strands, him.tarred)
      and every at in him.tarred { 0 <= at < @bites.size and @bites[at].is_empty() }
  }
  // He eyes only an untarred strand, and none after turn 9.
  claim if @trapper is some(him) and him.target is some(at) {
    0 <= at < @bites.size and not him.tarred.has(at) and @turns_done < 9
  }
  claim if @trapper is some(him) and him.deed is some(:tarred(at) | :held_back(at)) {
    0 <= at < @bites.size
  }
  claim every method { @rolls == old @rolls }
  // Placed dice never move, and the net never changes under them.
  claim every method { @strands == old @strands and keeps_bites(old @bites, @bites) }
  // Each die that's placed uses up one of the turn's bites, and only the next turn gives them back.
  claim every method {
    if @turns_done == old @turns_done {
      dice_among(@bites) + @bites_left == old (dice_among(@bites) + @bites_left)
    } else {
      @turns_done == old @turns_done + 1 and @bites == old @bites
    }
  }
  // Nothing gives back a reroll.
  claim every method { @rerolls_left <= old @rerolls_left }
  // The trapper comes only if he's called. Once here he stays, and does nothing in mid-turn.
  claim every method except [call_trapper] { (@trapper is none) == (old @trapper is none) }
  claim every method {
    if old @has_trapper() and @turns_done == old @turns_done { @trapper == old @trapper }
  }
  // Tar never comes off. After his first, it goes only on the strand that he has eyed, and leaves a
  // way out.
  claim every method {
    not old @has_trapper()
      or @tarred() == old @tarred()
      or (old @eyed() is some(at)
        and @tarred() == old @tarred() + [at]
        and has_way_out(self, @tarred(), 2 * (10 - @turns_done)))
  }
  // Once it's over, it stays as it ended.
  claim every pub method {
    if old @status() != :playing { identical(self, old self) }
  }

pub Game is Json

spec fn dice_among(bites: [List<Face>]) -> Int { bites.sum(dice => dice.size) }

// The opening throw is number 0, and each new turn or reroll makes the next.
spec fn throws_after(turns_done: Int, rerolls_left: Int) -> Int { turns_done + 3 - rerolls_left }

pub spec fn keeps_bites(before: [List<Face>], after: [List<Face>]) -> Bool {
  before.size == after.size and every at in 0..before.size {
    before[at].size <= after[at].size
      and every slot in 0..before[at].size { after[at][slot] == before[at][slot] }
  }
}

pub fn Game.new(take strands: List<Strand>, take rolls: Rolls, has_trapper: Bool = false) -> Game {
  claim never panics
  claim result.strands == strands and result.rolls == rolls
  claim result.turns_done == 0 and result.bites_left == 2 and result.rerolls_left == 3
  claim every dice in result.bites { dice.is_empty() }
  claim result.has_trapper() == has_trapper
  claim if result.trapper is some(him) {
    is_first_tar_in_fresh_game(strands, him.tarred)
      and is_right_target(result, him.tarred, 20, him.target)
  }

  // His first tar takes away no way out, however few the bites.
  claim every bites: Int {
    if has_way_out(result, [], bites) { has_way_out(result, result.tarred(), bites) }
  }

  bites = List.filled(strands.size, List<Face>())
  hand = dice_of_throw(rolls, 0)
  var game = Game {
    strands,
    bites,
    hand,
    turns_done: 0,
    bites_left: bites_per_turn,
    rerolls_left: reroll_count,
    rolls,
  }

  if has_trapper {
    spec before = game
    game.trapper = arrive_in_fresh_game(game)
    proof if game.trapper is some(him) {
      same_net_same_target(before, game, him.tarred, 20, him.target)
    }
  }

  game
}

pub fn Game.has_trapper(self) -> Bool { @trapper is not none }

pub fn Game.tarred(self) -> List<Int> {
  if @trapper is some(him) { him.tarred } else { [] }
}

// The strand that the trapper means to tar as this turn ends.
pub fn Game.eyed(self) -> Int? {
  claim every at in 0..@strands.size {
    (result == at)
      == (@trapper is some(him)
        and him.target == at
        and @bites[at].is_empty()
        and @status() == :playing)
  }

  at = try (try @trapper).target
  if @bites[at].is_empty() and @status() == :playing { at } else { none }
}

pub fn Game.dice_missing(self, strand: Int) -> Int {
  claim 0 <= result <= 3

  @strands[strand].need.count - @bites[strand].size
}

// The slots that are still empty on a cut's strands.
pub spec fn empty_slots(game: Game, cut: [Int]) -> Int {
  range_list(0, game.strands.size)
    .sum(at => if cut.has(at) { game.strands[at].need.count - game.bites[at].size } else { 0 })
}

pub fn Game.dice_missing_from(self, cut: [Int]) -> Int {
  claim result == empty_slots(self, cut)

  var total = 0
  for at in 0..@strands.size {
    if cut.has(at) { total += @dice_missing(at) }
  }

  total
}

pub fn Game.is_broken(self, strand: Int) -> Bool {
  claim result == need.is_met(@strands[strand].need, @bites[strand])

  @dice_missing(strand) == 0
}

pub fn Game.broken(self) -> List<Int> {
  claim every at in 0..@strands.size { result.has(at) == @is_broken(at) }

  var found = List<Int>()
  for at in 0..@strands.size {
    if @is_broken(at) { found.push(at) }
  }

  found
}

pub fn Game.status(self) -> Status {
  claim terminates
  claim never panics
  claim (result == :freed) == frees_lion(@strands, @broken())
  claim if result != :freed { (result == :caught) == (@turns_done == 10) }

  if is_free(@strands, @broken()) { return :freed }
  if @turns_done == turn_count { :caught } else { :playing }
}

pub fn Game.die(self, place: Int) -> Face? {
  claim result == if 0 <= place < @hand.size { @hand[place] } else { none }

  try @hand.get(place)
}

pub fn Game.dice_placed(self) -> Int { @bites.sum(dice => dice.size) }

// How many times the dice have been thrown since the opening roll.
pub fn Game.throws(self) -> Int { @turns_done + reroll_count - @rerolls_left }

pub fn Game.fits(self, face: Face, strand: Int) -> Bool {
  claim if @tarred().has(strand) { not result }

  // No die that could help to finish an untarred strand is turned away.
  claim every rest: [Face] {
    if 0 <= strand < @strands.size
        and not @tarred().has(strand)
        and need.is_met(@strands[strand].need, @bites[strand] + [face] + rest) {
      result
    }
  }

  0 <= strand < @strands.size
    and not @tarred().has(strand)
    and @strands[strand].need.allows(@bites[strand] + [face])
}

// Moves a die from the hand to a strand. Like the other moves, it returns false if it's refused.
pub fn Game.bite(edit self, place: Int, strand: Int) -> Bool {
  claim never panics
  claim result
    == (old @status() == :playing
      and old @bites_left > 0
      and old @die(place) is some(face)
      and (old self).fits(face, strand))
  claim if result { @bites_left == old @bites_left - 1 } else { identical(self, old self) }
  claim if result and old @die(place) is some(face) {
    @bites[strand] == old @bites[strand] + [face] and @hand[place] is none
  }

  claim every at in 0..@bites.size { at == strand or @bites[at] == (old @bites)[at] }
  claim every other: Int { other == place or @die(other) == (old self).die(other) }
  claim @turns_done == old @turns_done and @rerolls_left == old @rerolls_left

  if @status() != :playing or @bites_left == 0 { return false }
  face = @die(place) else return false
  if not @fits(face, strand) { return false }
  @bites[strand].push(face)
  @hand[place] = none
  @bites_left -= 1
  true
}

// Throws again every die that's still in the hand.
pub fn Game.reroll(edit self) -> Bool {
  claim never panics
  claim result == old (@status() == :playing and @rerolls_left > 0 and @bites_left > 0)
  claim if result { @rerolls_left == old @rerolls_left - 1 } else { identical(self, old self) }
  claim every place: Int { (@die(place) is none) == ((old self).die(place) is none) }
  claim @bites == old @bites and @turns_done == old @turns_done and @bites_left == old @bites_left

  if @status() != :playing or @rerolls_left == 0 or @bites_left == 0 { return false }
  thrown = dice_of_throw(@rolls, @throws() + 1)
  @rerolls_left -= 1
  for place, edit die in @hand {
    if die is not none { die = thrown[place] }
  }

  true
}

// Drops what's left in the hand, and throws the next turn's dice if there is one.
pub fn Game.end_turn(edit self) -> Bool {
  claim never panics
  claim result == (old @status() == :playing)
  claim if result { @turns_done == old @turns_done + 1 and @bites_left == 2 }
  claim @bites == old @bites and @rerolls_left == old @rerolls_left

  // The trapper tars the strand that he eyes exactly when that leaves a way out, and then on turns
  // up to the ninth he looks for another.
  spec bites_after_this_turn = 2 * (9 - (old @turns_done))
  claim if old @eyed() is some(at) {
    @tarred().has(at) == has_way_out(self, old @tarred() + [at], bites_after_this_turn)
  }

  claim if result and @turns_done < 9 and @trapper is some(him) {
    is_right_target(old self, him.tarred, bites_after_this_turn, him.target)
  }

  if @status() != :playing { return false }
  next_throw = @throws() + 1
  @trapper = @trapper.map(him => him.after_turn(self))
  @turns_done += 1
  @bites_left = bites_per_turn
  @hand = if @turns_done < turn_count { dice_of_throw(@rolls, next_throw) } else { [] }
  proof same_net_same_ways(old self, self)
  true
}

pub fn Game.can_call_trapper(self) -> Bool {
  claim result == (@trapper is none and @status() == :playing and 1 <= @turns_done + 1 <= 5)

  not @has_trapper() and @turns_done < last_turn_to_call and @status() == :playing
}

// Brings the trapper into a game that began without him.
pub fn Game.call_trapper(edit self) -> Bool {
  claim never panics
  claim result == old @can_call_trapper()
  claim if not result { identical(self, old self) }
  claim if result {
    @trapper is some(him) and is_first_tar_in_any_game(old self, him.tarred) and him.target is none
  }

  // It costs no bite, reroll or turn, and changes no die.
  claim identical(self, Game { ..old self, trapper: @trapper })

  // Nor does it take away a way out, however few the bites.
  claim every bites: Int {
    if has_way_out(old self, old @tarred(), bites) { has_way_out(self, @tarred(), bites) }
  }

  if not @can_call_trapper() { return false }
  @trapper = make_first_tar_in_any_game(self)
  true
}

fn dice_of_throw(rolls: Rolls, throw: Int) -> List<Face?> {
  first = throw * dice_per_turn
  rolls[first..first + dice_per_turn].map(face => some(face))
}
