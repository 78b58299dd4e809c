// What the trapper is doing.
import icons { Icon }
import ../coach
import ../play
import ../rules/trapper { Trapper }

pub view TrapperLine(him: Trapper) {
  <section class="trapper-line" class.eyeing={play.eyed is not none} aria-label="The trapper">
    <Icon name={if play.eyed is none { icons.eye_closed } else { icons.eye }}/>
    <p aria-live="polite">{coach.trapper_news(play.game, him)}</p>
  </section>
}
