// The rules, as the player reads them.
import widgets/dialog { Dialog }
import widgets/shortcuts
import ../keys
import ../rules/need { Face, Need }
import ../words
import ./die { Die }

const examples: List<(Need, List<Face>)> = [
  (Need { count: 2, pattern: :alike }, [4, 4]),
  (Need { count: 3, pattern: :alike }, [2, 2, 2]),
  (Need { count: 2, pattern: :total(9) }, [6, 3]),
  (Need { count: 3, pattern: :run }, [3, 4, 5]),
  (Need { count: 3, pattern: :odd }, [1, 5, 5]),
  (Need { count: 3, pattern: :high }, [6, 5, 6]),
]

expect examples.all(((wanted, dice)) => dice.size == wanted.count and wanted.allows(dice))

pub view Help(on.close) {
  <Dialog aria-labelledby="rules" on.close={on.close()}>
    <div class="help">
      <h2 id="rules" tabindex="-1" autofocus>"A debt to repay"</h2>
      <p class="story">
        "The lion once spared you, little mouse. Now he lies in a net, and the hunters will be back in ten turns."
      </p>
      <ul>
        <li>
          <strong>"Cut every path from the lion to a stake. "</strong>
          "Most strands can stay whole, so look for a cheap way round him."
        </li>
        <li>
          <strong>"Each turn, roll three dice and bite with up to two. "</strong>
          "A strand snaps when its slots are full, and a placed die never moves."
        </li>
        <li>
          <strong>"You have three rerolls for the whole night. "</strong>
          "Each throws all the dice that you haven't placed this turn."
        </li>
        <li>
          <strong>"A cheapest cut earns three stars. "</strong>
          "One within two dice of it earns two, and any other earns one."
        </li>
      </ul>
      <h3>"The trapper, if you ask for him under New net"</h3>
      <ul>
        <li>
          <strong>"No die fits a strand that he has tarred. "</strong>
          "It holds the lion for good. He tars one beside the lion before you start."
        </li>
        <li>
          <strong>"On turns 1 to 9, he may eye a strand that has no die. "</strong>
          "He picks the one that would set you back most. One bite on it saves it, or else he tars it as the turn ends."
        </li>
        <li>
          <strong>"He never tars your last way out. "</strong>
          "He holds back if you'd have too few bites left for any cut. The stars ignore tar, so losing a strand can cost you some."
        </li>
        <li>
          <strong>"On turns 1 to 5, you can call him into the game that you're playing. "</strong>
          "It costs no bite, reroll or turn, and he stays to the end. He tars a strand beside the lion at once, if there's an empty one that you can spare, and eyes nothing until the next turn."
        </li>
      </ul>
      <h3>"Tags, which take their dice in any order"</h3>
      <div class="examples">
        for at, (wanted, dice) in examples key at {
          <div class="dice" aria-hidden="true">
            for slot, face in dice key slot { <span><Die face={face}/></span> }
          </div>
          <p><strong>"{words.tag_label(wanted)}: "</strong>{words.describe(wanted)}</p>
        }
      </div>
      <details>
        <summary>"Playing by keyboard"</summary>
        <p>"Tab moves between the strands that your die fits, and Enter bites."</p>
        <shortcuts.Sheet commands={keys.commands}/>
      </details>
      <button class="primary" on.click={on.close()}>"Back to the net"</button>
    </div>
  </Dialog>
}
