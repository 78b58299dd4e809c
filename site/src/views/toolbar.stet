import browser
import icons { Icon }
import widgets/toasts
import ../link
import ../page_layout
import ../play
import ../sound
import ./help { Help }
import ./net_picker { NetPicker }

action share() {
  skip if running

  name = link.write(play.level, play.number, play.has_trapper)
  address = "{window.origin}{window.location.pathname}?net={name}"
  if await Clipboard.write(address) {
    toasts.show("Copied a link to this net. Your friend rolls their own dice.", kind: :success)
  } else {
    toasts.show("This net is at {address}", duration: 0s)
  }
}

pub view Toolbar() {
  var shows_help = false
  var shows_picker = false

  <div class="toolbar {page_layout.classes.toolbar}">
    <button class="ghost" on.click={@shows_help = true}>
      <Icon name={icons.book_open}/>
      <span>"Rules"</span>
    </button>
    <button class="ghost" on.click={@shows_picker = true}>
      <Icon name={icons.sparkles}/>
      <span>"New net"</span>
    </button>
    <button class="ghost" on.click={share()}>
      <Icon name={icons.link}/>
      <span>"Share"</span>
    </button>
    <button class="ghost" aria-pressed={sound.is_on} on.click={sound.toggle()}>
      <Icon name={if sound.is_on { icons.volume_2 } else { icons.volume_x }}/>
      <span>"Sound"</span>
    </button>
  </div>
  if @shows_picker { <NetPicker on.close={@shows_picker = false}/> }
  if @shows_help { <Help on.close={@shows_help = false}/> }
}
