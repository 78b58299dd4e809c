// How the player's finished games have gone, which all of a browser's tabs share.
import json { Json }
import storage
import ./rules/weave { Level }

data Tally { finished: Size = 0, freed: Size = 0, perfect: Size = 0 }
data Record { levels: Map<Text, Tally> = Map() }
Record is Json

live saved = storage.slot("record", Record {}, shows_notice: false)

pub fn add_game(level: Level, stars: Int) {
  @saved.change(record => {
    edit tally = record.levels.get_or_insert(level.name, Tally {})
    tally.finished += 1
    if stars > 0 { tally.freed += 1 }
    if stars == 3 { tally.perfect += 1 }
  })
}

pub fn summary(level: Level) -> Text {
  tally = @saved.value.levels.get(level.name) else return "No games finished yet"
  "Freed {tally.freed} of {tally.finished}, {tally.perfect} with three stars"
}
