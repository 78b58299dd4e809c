// The dice in the hand, each of which can be clicked, or dragged to a strand.
import page
import ../board/point { Point }
import ../play
import ../rules/need { Face }
import ./die { Die }

// A press that moves fewer pixels than this is a click.
const drag_threshold = 8.0

pub view Hand() {
  <div class="hand">
    for place, die in play.game.hand key place {
      if die is some(face) {
        <HandDie place={place} face={face}/>
      } else {
        <span class="gap"></span>
      }
    }
  </div>
}

fn pointer_of(event: PointerEvent) -> Point { Point(event.client_x, event.client_y) }

fn strand_under(pointer: Point) -> Int? {
  tip = page.Rect { x: pointer.x, y: pointer.y, width: 1.0, height: 1.0 }
  for at in 0..play.strands.size {
    if page.rect("#strand-{at}") is some(tag) and tag.overlaps(tip) { return at }
  }

  none
}

view HandDie(place: Int, face: Face) {
  var pressed_at: Point? = none
  var offset: Point? = none
  var was_dragged = false

  // A key can put the die down in the middle of a drag.
  live is_dragging = @offset is not none and play.held == place

  fn press(event: PointerEvent) {
    if event.button != 0 or not play.can_bite { return }
    @pressed_at = pointer_of(event)
    @was_dragged = false
  }

  fn follow(event: PointerEvent) {
    moved = pointer_of(event) - (@pressed_at else return)
    if not @was_dragged {
      if moved.length() < drag_threshold { return }
      @was_dragged = true
      play.pick_up(place)
    }

    @offset = moved
    play.aim(if @is_dragging { strand_under(pointer_of(event)) } else { none })
  }

  fn let_go(target: Int?) {
    if @is_dragging and target is some(strand) { play.choose_strand(strand) }
    @pressed_at = none
    @offset = none
    play.aim(none)
  }

  // A mouse sends a click at the end of a drag too.
  fn click(event: PointerEvent) {
    if @was_dragged and event.click_count > 0 { return }
    if play.held == place { play.put_down() } else { play.pick_up(place) }
  }

  <button
    id="die-{place}"
    class="plain rolled"
    class.dragging={@is_dragging}
    style.left="{@offset?.x else 0.0}px"
    style.top="{@offset?.y else 0.0}px"
    aria-label="Die showing {face}"
    aria-pressed={play.held == place}
    disabled={not play.can_bite}
    on.pointerdown={press(event)}
    on.pointermove={follow(event)}
    on.pointerup={let_go(play.aimed)}
    on.pointercancel={let_go(none)}
    on.click={click(event)}
  >
    <Die face={face}/>
  </button>
}
