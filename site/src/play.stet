// The game that's on the table.
import json
import ./board/layout { Layout, Shape }
import ./coach { Remark }
import ./night { Night, any_number, deal }

const storage_key = "night"

pub var tonight = resume() else deal(:net, any_number())
var shape = shape_for_window()

// The place in the hand of the die that has been picked up.
pub var held: Int? = none
pub var last_bitten: Int? = none
pub var remark: Remark? = none

pub live game = @tonight.game
pub live status = @game.status()
pub live can_bite = @status == :playing and @game.bites_left > 0
pub live held_face = if @held is some(place) { @game.die(place) } else { none }
pub live strands = @game.strands
pub live level = @tonight.level
pub live number = @tonight.number
pub live layout = Layout(@strands, @level.sides, @shape, @number)

fn resume() -> Night? { json.try_decode<Night>(try Storage.get(:tab, storage_key)) }

task save {
  restart on @tonight

  _ = Storage.set(:tab, storage_key, json.encode(@tonight))
}

// style.css rearranges the page at the same point.
fn shape_for_window() -> Shape {
  if Window.matches_media("(orientation: portrait)") { :tall } else { :wide }
}

task follow_window {
  loop {
    await Window.wait_for(["resize"])
    @shape = shape_for_window()
  }
}

// Choosing the die that's already held puts it down.
pub fn choose_die(place: Int) {
  if not @can_bite or @game.die(place) is none { return }
  @held = if @held == place { none } else { place }
  @remark = none
}

pub fn choose_strand(strand: Int) {
  place = @held else {
    @remark = :inspected(strand)
    return
  }

  if @tonight.game.bite(place, strand) {
    @held = none
    @last_bitten = strand
    @remark = :bitten(strand)
  } else {
    @remark = :refused(strand)
  }
}

pub fn reroll() {
  if not tumble.running and @tonight.game.reroll() { tumble() }
}

pub fn end_turn() {
  if not tumble.running and @tonight.game.end_turn() { tumble() }
}

// The dice can't be thrown again until they've landed, so a double click costs only one throw.
action tumble() {
  restart if running

  @held = none
  @remark = none
  await sleep(500ms)
}
