// What the chalked strands would come to.
import icons { Icon }
import ../play
import ../rules/outlook { bites_left_in_game }
import ../words { count_dice }

pub view Planner() {
  live bites = bites_left_in_game(play.game)

  <section class="planner" aria-label="Your plan" tabindex="-1">
    <Icon name={icons.pencil}/>
    <p aria-live="polite">
      match play.plan {
        none => "To plan a cut, choose strands while you hold no die."
        some(plan) if plan.leak.is_empty() => {
          <strong class="sound">"This cut would free him. "</strong>
          "It lacks {count_dice(plan.dice_missing)}, "
          if plan.dice_missing > @bites { "but you have only " } else { "and you have " }
          "{@bites.with_noun("bite", "bites")} left."
        }
        some(plan) => {
          <strong class="leaky">"The red path would still hold him. "</strong>
          "Your plan lacks {count_dice(plan.dice_missing)} so far."
        }
      }
    </p>
    if play.plan is not none {
      <button class="small" on.click={play.clear_chalk()}>"Clear"</button>
    }
  </section>
}
