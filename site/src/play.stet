// The game that's on the table.
import json
import router
import widgets/dialog
import widgets/toasts
import ./board/layout { Layout }
import ./coach { Remark }
import ./link { Link }
import ./night { Night, any_number, deal }
import ./page_layout
import ./record
import ./rules/outlook { Plan, slack_strands, weigh_plan }
import ./rules/verdict { Verdict, judge }
import ./sound
import ./words

const storage_key = "night"

pub type Comparison = cheapest | yours

pub var tonight = first_night()

// Whether the player has been told of a failed save since the last one that worked.
var has_warned = false

// The place in the hand of the die that has been picked up.
pub var held: Int? = none

// The strand that it's being dragged over.
pub var aimed: Int? = none

pub var last_bitten: Int? = none
pub var remark: Remark? = none
pub var shown = Comparison.cheapest

pub live game = @tonight.game
pub live status = @game.status()
pub live can_bite = @status == :playing and @game.bites_left > 0
pub live held_face = if @held is some(place) { @game.die(place) } else { none }
pub live strands = @game.strands
pub live level = @tonight.level
pub live number = @tonight.number
pub live has_trapper = @game.has_trapper()
pub live layout = Layout(@strands, @level.sides, page_layout.board_shape, @number)
pub live tarred = @game.tarred()
pub live eyed = @game.eyed()

// A strand that's both tarred and slack is shown as tarred.
pub live slack = slack_strands(@game).filter(at => not @tarred.has(at))
pub live chalked = @tonight.chalk.filter(at => @status == :playing and not @game.broken().has(at))
pub live plan: Plan? = if @chalked.is_empty() { none } else { weigh_plan(@game, @chalked) }
pub live outcome: Verdict? = if @status == :playing { none } else { judge(@game) }

// The strands that the ending picks out.
pub live shown_cut: List<Int> = match (@outcome, @shown) {
  (some(ended), :cheapest) => ended.cheapest.strands
  (some(ended), :yours) => ended.yours.strands
  (none, _) => []
}

fn first_night() -> Night {
  // Whatever the address says, the page opens on a saved game that's under way.
  claim resume called
  claim every resume() returned saved {
    if saved is some(kept) and kept.is_under_way() { result == kept }
  }

  named = link.parse(router.query("net") else "") else return resume_or_deal()
  if resume() is some(kept) and kept.is_under_way() { kept } else { deal_link(named) }
}

fn deal_link(named: Link) -> Night { deal(named.level, named.number, named.has_trapper) }

// A link is used up as soon as it's read, so that a reload carries on with the game on the table.
task follow_link {
  name = router.query("net") else return
  router.replace("/")
  named = link.parse(name) else {
    toasts.show("That link doesn't name a net, so it was ignored.")
    return
  }

  // Otherwise first_night has dealt the link's net already.
  if @tonight.is_under_way() { offer_link(deal_link(named)) }
}

action offer_link(linked: Night) {
  skip if running

  is_agreed = await dialog.confirm(
    "Open this link?",
    detail: words.giving_up,
    accept: "Open the link",
    decline: "Keep my game",
    is_destructive: true,
  )
  if is_agreed { start(linked) }
}

fn resume() -> Night? { json.try_decode<Night>(try Storage.get(:tab, storage_key)) }

fn resume_or_deal() -> Night { resume() else deal(:net, any_number(), false) }

task save {
  restart on @tonight

  // A game that has just been resumed is saved already, even if there's no room to write it again.
  if Storage.set(:tab, storage_key, json.encode(@tonight)) or resume() == @tonight {
    @has_warned = false
    return
  }

  // The last save that worked would take back the moves made since. Removing it needs no room.
  _ = Storage.set(:tab, storage_key, none)
  if @has_warned { return }
  @has_warned = true
  toasts.show("This game can't be saved, so reloading will lose it.", kind: :warning, duration: 10s)
}

// Back can wake this page as it was left, after a later visit in the same tab has played on. That
// visit has then changed the save, or removed it, and this page does as a reload would. If the save
// hasn't changed, this page has the latest move, even one that it couldn't save.
task catch_up {
  loop {
    last_seen = Storage.get(:tab, storage_key)
    await Window.wait_for(["visibilitychange"])
    if not Window.is_visible() or Storage.get(:tab, storage_key) == last_seen { continue }
    later = resume_or_deal()
    if later == @tonight { continue }

    // A question that's still open was about the game that this page had.
    offer_link.stop()
    put_on_table(later)
  }
}

pub fn pick_up(place: Int) {
  if not @can_bite or @game.die(place) is none { return }
  put_down()
  @held = place
}

pub fn put_down() {
  @held = none
  @aimed = none
  @remark = none
}

pub fn aim(strand: Int?) { @aimed = strand }

// With a die in hand this is a bite, and without one it chalks the strand.
pub fn choose_strand(strand: Int) {
  if @status != :playing { return }
  place = @held else {
    @tonight.toggle_chalk(strand)
    @remark = :inspected(strand)
    return
  }

  if @tonight.bite(place, strand) {
    put_down()
    @last_bitten = strand
    @remark = :bitten(strand)
    sound.make(if @game.is_broken(strand) { :snap } else { :nibble })
    notice_ending()
  } else {
    sound.make(:refusal)
    @remark = :refused(strand)
  }
}

pub fn clear_chalk() { @tonight.clear_chalk() }

pub fn reroll() {
  if settle.running or not @tonight.reroll() { return }
  sound.make(:rattle)
  settle()
}

pub fn end_turn() {
  if settle.running or not @tonight.end_turn() { return }
  if @status == :playing { sound.make(:rattle) }
  settle()
  notice_ending()
}

pub fn call_trapper() {
  if @tonight.call_trapper() { settle() }
}

// This is called only after a move that was accepted, so it sees each ending once.
fn notice_ending() {
  ended = @outcome else return
  record.add_game(@level, @has_trapper, ended.stars())
  sound.make(if @status == :freed { :fanfare } else { :lament })

  // Several cuts may tie for cheapest, and then the player's own is the one to show first.
  if ended.stars() == 3 { @shown = :yours }
  settle()
}

// After a throw, an ending or a call to the trapper, the buttons that move on wait a moment. A
// double click would otherwise cost two turns, skip the ending, or make a move under the closing
// dialog.
pub action settle() {
  restart if running

  put_down()
  await sleep(500ms)
}

pub fn start(take next: Night) {
  put_on_table(next)
  Window.focus("die-0")
}

fn put_on_table(take next: Night) {
  @tonight = next
  @last_bitten = none
  @shown = :cheapest
  settle()
}

pub fn show(side: Comparison) { @shown = side }
