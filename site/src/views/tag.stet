// The label that hangs on a strand, with a slot for each die that it needs.
import icons { Icon }
import ../board/layout { tag_size }
import ../play
import ../words
import ./die { Die }

pub view Tag(at: Int) {
  live strand = play.strands[at]
  live dice = play.game.bites[at]
  live place = play.layout.rope(play.strands, at).tag
  live size = tag_size(@strand.need.count)
  live shape = play.layout.shape
  live fits = play.held_face is some(face) and play.game.fits(face, at)
  live is_unfit = play.held is not none and not @fits
  live name = "From {words.end_name(@strand.from)} to {words.end_name(@strand.to)}"
  live is_tarred = play.tarred.has(at)
  live is_eyed = play.eyed == at
  live mark = if @is_tarred { " Tarred." } else if @is_eyed { " Eyed." } else { "" }

  // The second half of a double click mustn't chalk the strand that the first half bit.
  fn click(event: PointerEvent) {
    if event.click_count < 2 or play.remark != :bitten(at) { play.choose_strand(at) }
  }

  <button
    id="strand-{at}"
    class="plain tag"
    class.broken={play.game.is_broken(at)}
    class.fits={@fits}
    class.unfit={@is_unfit}
    class.shown={play.shown_cut.has(at)}
    class.over={play.status != :playing}
    class.aimed={@fits and play.aimed == at}
    class.chalked={play.chalked.has(at)}
    class.slack={play.slack.has(at)}
    class.tarred={@is_tarred}
    class.eyed={@is_eyed}
    style.left="{100.0 * @place.x / @shape.width}%"
    style.top="{100.0 * @place.y / @shape.height}%"
    style.width="{100.0 * @size.x / @shape.width}%"
    style.height="{100.0 * @size.y / @shape.height}%"
    tabindex={if @is_unfit { -1 } else { 0 }}
    aria-label="{@name}. {words.progress(@strand.need, @dice)}{@mark}"
    aria-pressed={play.chalked.has(at)}
    on.click={click(event)}
  >
    <span class="need">{words.tag_label(@strand.need)}</span>
    <span class="slots">
      for slot in 0..@strand.need.count {
        if @is_tarred {
          <span class="slot crossed"><Icon name={icons.x}/></span>
        } else if @dice.get(slot) is some(face) {
          <span class="slot filled"><Die face={face}/></span>
        } else if slot == @dice.size and @strand.need.next_faces(@dice) is [only] {
          <span class="slot forced"><Die face={only}/></span>
        } else {
          <span class="slot"></span>
        }
      }
    </span>
  </button>
}
