import icons { Icon }
import ./help { Help }

pub view Toolbar() {
  var shows_help = false

  <div class="toolbar">
    <button class="ghost" on.click={@shows_help = true}>
      <Icon name={icons.book_open}/>
      <span>"Rules"</span>
    </button>
  </div>
  if @shows_help { <Help on.close={@shows_help = false}/> }
}
