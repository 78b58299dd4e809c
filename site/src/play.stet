// The game that's on the table, and the moves that the views make in it.
import ./board/layout { Layout }
import ./coach { Remark }
import ./night { Night }
import ./opening { first_night }
import ./page_layout
import ./record
import ./rules/outlook { Plan, slack_strands, weigh_plan }
import ./rules/verdict { Verdict, judge }
import ./sound

pub type Comparison = cheapest | yours

pub var tonight = first_night()

// The place in the hand of the die that has been picked up.
pub var held: Int? = none

// The strand that it's being dragged over.
pub var aimed: Int? = none

pub var last_bitten: Int? = none
pub var remark: Remark? = none
pub var shown = Comparison.cheapest

pub live game = @tonight.game
pub live status = @game.status()
pub live can_bite = @status == :playing and @game.bites_left > 0
pub live held_face = if @held is some(place) { @game.die(place) } else { none }
pub live strands = @game.strands
pub live level = @tonight.level
pub live number = @tonight.number
pub live has_trapper = @game.has_trapper()
pub live layout = Layout(@strands, @level.sides, page_layout.board_shape, @number)
pub live tarred = @game.tarred()
pub live eyed = @game.eyed()

// A strand that's both tarred and slack is shown as tarred.
pub live slack = slack_strands(@game).filter(at => not @tarred.has(at))
pub live chalked = @tonight.chalk.filter(at => @status == :playing and not @game.broken().has(at))
pub live plan: Plan? = if @chalked.is_empty() { none } else { weigh_plan(@game, @chalked) }
pub live outcome: Verdict? = if @status == :playing { none } else { judge(@game) }

// The strands that the ending picks out.
pub live shown_cut: List<Int> = match (@outcome, @shown) {
  (some(ended), :cheapest) => ended.cheapest.strands
  (some(ended), :yours) => ended.yours.strands
  (none, _) => []
}

pub fn pick_up(place: Int) {
  if not @can_bite or @game.die(place) is none { return }
  put_down()
  @held = place
}

pub fn put_down() {
  @held = none
  @aimed = none
  @remark = none
}

pub fn aim(strand: Int?) { @aimed = strand }

// With a die in hand this is a bite, and without one it chalks the strand.
pub fn choose_strand(strand: Int) {
  if @status != :playing { return }
  place = @held else {
    @tonight.toggle_chalk(strand)
    @remark = :inspected(strand)
    return
  }

  if @tonight.bite(place, strand) {
    put_down()
    @last_bitten = strand
    @remark = :bitten(strand)
    sound.make(if @game.is_broken(strand) { :snap } else { :nibble })
    notice_ending()
  } else {
    sound.make(:refusal)
    @remark = :refused(strand)
  }
}

pub fn clear_chalk() { @tonight.clear_chalk() }

pub fn reroll() {
  if settle.running or not @tonight.reroll() { return }
  sound.make(:rattle)
  settle()
}

pub fn end_turn() {
  if settle.running or not @tonight.end_turn() { return }
  if @status == :playing { sound.make(:rattle) }
  settle()
  notice_ending()
}

pub fn call_trapper() {
  if @tonight.call_trapper() { settle() }
}

// This is called only after a move that was accepted, so it sees each ending once.
fn notice_ending() {
  ended = @outcome else return
  record.add_game(@level, @has_trapper, ended.stars())
  sound.make(if @status == :freed { :fanfare } else { :lament })

  // Several cuts may tie for cheapest, and then the player's own is the one to show first.
  if ended.stars() == 3 { @shown = :yours }
  settle()
}

// After a throw, an ending or a call to the trapper, the buttons that move on wait a moment. A
// double click would otherwise cost two turns, skip the ending, or make a move under the closing
// dialog.
pub action settle() {
  restart if running

  put_down()
  await sleep(500ms)
}

pub fn start(take next: Night) {
  put_on_table(next)
  Window.focus("die-0")
}

pub fn put_on_table(take next: Night) {
  @tonight = next
  @last_bitten = none
  @shown = :cheapest
  settle()
}

pub fn show(side: Comparison) { @shown = side }
