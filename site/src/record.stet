// How the player's finished games have gone, which all of a browser's tabs share.
import json { Json }
import storage
import ./rules/weave { Level }

data Tally { finished: Size = 0, freed: Size = 0, perfect: Size = 0 }
data Record { levels: Map<Text, Tally> = Map() }
Record is Json

live saved = storage.slot("record", Record {}, shows_notice: false)

// The trapper's games are counted apart.
fn tally_name(level: Level, has_trapper: Bool) -> Text {
  if has_trapper { "{level.name}-trapper" } else { level.name }
}

pub fn add_game(level: Level, has_trapper: Bool, stars: Int) {
  @saved.change(record => {
    edit tally = record.levels.get_or_insert(tally_name(level, has_trapper), Tally {})
    tally.finished += 1
    if stars > 0 { tally.freed += 1 }
    if stars == 3 { tally.perfect += 1 }
  })
}

pub fn summary(level: Level, has_trapper: Bool) -> Text {
  tally =
    @saved.value.levels.get(tally_name(level, has_trapper)) else return "No games finished yet"
  "Freed {tally.freed} of {tally.finished}, {tally.perfect} with three stars"
}
