// The keyboard's shortcuts.
import widgets/shortcuts { Command }
import ./play

pub type Shortcut = pick_up(Int) | put_down | reroll | end_turn

pub const commands: List<Command<Shortcut>> = [
  Command { id: :pick_up(0), label: "Pick up the left die", keys: "1" },
  Command { id: :pick_up(1), label: "Pick up the middle die", keys: "2" },
  Command { id: :pick_up(2), label: "Pick up the right die", keys: "3" },
  Command { id: :put_down, label: "Put the die down", keys: "escape" },
  Command { id: :reroll, label: "Reroll", keys: "r" },
  Command { id: :end_turn, label: "End the turn", keys: "n" },
]

var listener = shortcuts.Listener()

pub fn press(event: KeyEvent) {
  // A key that's held down would otherwise run through all ten turns.
  if event.repeat { return }
  match @listener.press(event, commands) else return {
    :pick_up(place) => {
      play.pick_up(place)
      Window.focus_match(".tag.fits", 0)
    }
    :put_down => play.put_down()
    :reroll => play.reroll()
    :end_turn => play.end_turn()
  }
}
