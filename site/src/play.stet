// The game that's on the table.
import json
import ./board/layout { Layout, Shape }
import ./night { Night, any_number, deal }

pub const storage_key = "night"

pub var tonight = resume() else deal(:snare, any_number())
var shape = shape_for_window()

pub live game = @tonight.game
pub live status = @game.status()
pub live strands = @game.strands
pub live level = @tonight.level
pub live number = @tonight.number
pub live layout = Layout(@strands, @level.sides, @shape, @number)

fn resume() -> Night? { json.try_decode<Night>(try Storage.get(:tab, storage_key)) }

task save {
  restart on @tonight

  _ = Storage.set(:tab, storage_key, json.encode(@tonight))
}

// style.css rearranges the page at the same point.
fn shape_for_window() -> Shape {
  if Window.matches_media("(orientation: portrait)") { :tall } else { :wide }
}

task follow_window {
  loop {
    await Window.wait_for(["resize"])
    @shape = shape_for_window()
  }
}
