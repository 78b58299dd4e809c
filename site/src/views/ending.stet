// How the night ended, and how the player's cut compares with the cheapest.
import icons { Icon }
import ../night { any_number, deal }
import ../play { Comparison }
import ../rules/cuts { Cut }
import ../rules/verdict { Verdict }
import ../words { count_dice }

fn summary(verdict: Verdict) -> Text {
  if verdict.dice_short > 0 {
    return "You were {count_dice(verdict.dice_short)} short of freeing him."
  }

  opening =
    "You freed him on turn {play.game.turns_done + 1}, after {play.game.dice_placed()} bites."
  if verdict.extra_dice() == 0 { return "{opening} No cut was cheaper than yours." }
  "{opening} Your cut took {count_dice(verdict.extra_dice())} more than the cheapest."
}

pub view Ending(verdict: Verdict) {
  live is_freed = play.status == :freed

  <section class="ending" aria-labelledby="outcome">
    <h2 id="outcome" tabindex="-1" autofocus>
      if @is_freed { "The lion is free!" } else { "The net held" }
    </h2>
    if @is_freed { <Stars count={verdict.stars()}/> }
    <p class="summary">{summary(verdict)}</p>
    <div class="cuts" role="group" aria-label="The cut to show on the net">
      <CutChoice side={:cheapest} label="Cheapest cut" cut={verdict.cheapest}/>
      <CutChoice
        side={:yours}
        label={if @is_freed { "Your cut" } else { "Your nearest cut" }}
        cut={verdict.yours}
      />
    </div>
    <div class="again">
      <button disabled={play.settle.running} on.click={play.start(play.tonight.retried())}>
        <Icon name={icons.rotate_ccw}/>
        "Retry this net"
      </button>
      <button
        class="primary"
        disabled={play.settle.running}
        on.click={play.start(deal(play.level, any_number(), play.has_trapper))}
      >
        "Next net"
        <Icon name={icons.arrow_right}/>
      </button>
    </div>
  </section>
}

view Stars(count: Int) {
  <div class="stars" role="img" aria-label="{count} of 3 stars">
    for star in 0..3 {
      <span class.earned={star < count}><Icon name={icons.star}/></span>
    }
  </div>
}

// A cut is drawn as a square for each die, grouped by strand, and filled if that die was placed.
view CutChoice(side: Comparison, label: Str, cut: Cut) {
  <button
    id="cut-{side.name}"
    class="plain cut"
    aria-pressed={play.shown == side}
    on.click={play.show(side)}
  >
    <span>
      {label} if play.shown == side { <small>" in gold on the net"</small> }
    </span>
    <strong>{count_dice(cut.dice)}</strong>
    <span class="tally" aria-hidden="true">
      for at in cut.strands {
        <span>
          for slot in 0..play.strands[at].need.count {
            <i class.placed={slot < play.game.bites[at].size}></i>
          }
        </span>
      }
    </span>
  </button>
}
