// The choice of a new net, or of calling the trapper into this one.
import widgets/dialog { Dialog }
import ../night { any_number, deal }
import ../page_layout
import ../play
import ../record
import ../rules/weave { Level }
import ../words

table blurb(level: Level) -> Str {
  :snare => "with bites to spare"
  :net   => "and you'll need a plan"
  :great => "and hardly a bite to waste"
}

pub view NetPicker(on.close) {
  var has_trapper = play.has_trapper

  fn choose(level: Level) {
    play.start(deal(level, any_number(), @has_trapper))
    on.close()
  }

  fn call_trapper() {
    play.call_trapper()
    on.close()
  }

  <Dialog aria-labelledby="choose" on.close={on.close()}>
    <div class="picker {page_layout.classes.picker}">
      <h2 id="choose">"Choose a fresh net"</h2>
      if play.tonight.is_under_way() { <p>{words.giving_up}</p> }
      <label><input type="checkbox" checked={edit @has_trapper}/>"With the trapper"</label>
      for level in Level.all {
        <button
          id="level-{level.name}"
          class="plain level"
          autofocus={level == play.level}
          on.click={choose(level)}
        >
          <strong>{level.title}</strong>
          <span>"{level.stakes} stakes, {blurb(level)}"</span>
          <small>{record.summary(level, @has_trapper)}</small>
        </button>
      }
      if play.game.can_call_trapper() {
        <section class="keep" aria-labelledby="keep">
          <h3 id="keep">"Or keep your game"</h3>
          <button on.click={call_trapper()}>"Call the trapper into this game"</button>
        </section>
      }
      <button on.click={on.close()}>"Back to the net"</button>
    </div>
  </Dialog>
}
