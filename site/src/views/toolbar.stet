import icons { Icon }
import ./help { Help }
import ./net_picker { NetPicker }

pub view Toolbar() {
  var shows_help = false
  var shows_picker = false

  <div class="toolbar">
    <button class="ghost" on.click={@shows_help = true}>
      <Icon name={icons.book_open}/>
      <span>"Rules"</span>
    </button>
    <button class="ghost" on.click={@shows_picker = true}>
      <Icon name={icons.sparkles}/>
      <span>"New net"</span>
    </button>
  </div>
  if @shows_picker { <NetPicker on.close={@shows_picker = false}/> }
  if @shows_help { <Help on.close={@shows_help = false}/> }
}
