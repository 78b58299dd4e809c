// This turn's dice, and the buttons that throw them.
import icons { Icon }
import ../coach
import ../play
import ../rules/game { turn_count }
import ../rules/need { Face }
import ./die { Die }

pub view Tray() {
  live is_last_turn = play.game.turns_done == turn_count - 1
  live end_label = if @is_last_turn {
    "End last turn"
  } else if play.can_bite {
    "End turn"
  } else {
    "Next turn"
  }

  <section class="tray" aria-label="Your dice">
    <p class="bites">"{play.game.bites_left.with_noun("bite", "bites")} left this turn"</p>
    <div class="hand" key={play.game.throws()}>
      for place, die in play.game.hand key place {
        if die is some(face) {
          <HandDie place={place} face={face}/>
        } else {
          <span class="gap"></span>
        }
      }
    </div>
    <p class="advice" role="status">{coach.advice(play.game, play.held_face, play.remark)}</p>
    <div class="throws">
      <button
        id="reroll"
        disabled={not play.can_bite or play.game.rerolls_left == 0}
        on.click={play.reroll()}
      >
        <Icon name={icons.dices}/>
        "Reroll ({play.game.rerolls_left} left)"
      </button>
      <button id="end-turn" class.primary={not play.can_bite} on.click={play.end_turn()}>
        {@end_label}
        <Icon name={icons.arrow_right}/>
      </button>
    </div>
  </section>
}

view HandDie(place: Int, face: Face) {
  <button
    id="die-{place}"
    class="plain rolled"
    aria-label="Die showing {face}"
    aria-pressed={play.held == place}
    disabled={not play.can_bite}
    on.click={play.choose_die(place)}
  >
    <Die face={face}/>
  </button>
}
