// The tab's save, and what happens when it can't be written. Play then goes on, the player is
// warned once, and no earlier moment of the game is left to go back to.
import json
import widgets/toasts
import ./night { Night }

const storage_key = "night"

// Whether the player has been told of a failed save since the last one that worked.
var has_warned = false

pub fn saved_text() -> Text? { Storage.get(:tab, storage_key) }

// It's none if nothing is saved, or if the save breaks the rules.
pub fn resume() -> Night? { json.try_decode<Night>(try saved_text()) }

pub fn save(night: Night) {
  // A game that has just been resumed is saved already, even if there's no room to write it again.
  if Storage.set(:tab, storage_key, json.encode(night)) or resume() == night {
    @has_warned = false
    return
  }

  // The last save that worked would take back the moves made since. Removing it needs no room.
  _ = Storage.set(:tab, storage_key, none)
  if @has_warned { return }
  @has_warned = true
  toasts.show("This game can't be saved, so reloading will lose it.", kind: :warning, duration: 10s)
}
