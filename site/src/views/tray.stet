// This turn's dice, and the buttons that throw them.
import icons { Icon }
import ../coach
import ../play
import ../rules/game { turn_count }
import ./hand { Hand }

pub view Tray() {
  live is_last_turn = play.game.turns_done == turn_count - 1
  live end_label = if @is_last_turn {
    "End last turn"
  } else if play.can_bite {
    "End turn"
  } else {
    "Next turn"
  }

  <section class="tray" aria-label="Your dice">
    <p class="bites">"{play.game.bites_left.with_noun("bite", "bites")} left this turn"</p>
    <Hand key={play.game.throws()}/>
    <p class="advice" role="status">{coach.advice(play.game, play.held_face, play.remark)}</p>
    <div class="throws">
      <button
        id="reroll"
        disabled={not play.can_bite or play.game.rerolls_left == 0}
        on.click={play.reroll()}
      >
        <Icon name={icons.dices}/>
        "Reroll ({play.game.rerolls_left} left)"
      </button>
      <button id="end-turn" class.primary={not play.can_bite} on.click={play.end_turn()}>
        {@end_label}
        <Icon name={icons.arrow_right}/>
      </button>
    </div>
  </section>
}
