import widgets/dialog
import widgets/toasts
import ./back
import ./keys
import ./link_question
import ./page_layout
import ./play
import ./saving
import ./views/board { Board }
import ./views/ending { Ending }
import ./views/horizon { Horizon }
import ./views/planner { Planner }
import ./views/toolbar { Toolbar }
import ./views/trapper_line { TrapperLine }
import ./views/tray { Tray }

// These start in this order, so that `catch_up` doesn't take the first save for a later visit's.
task follow_link { link_question.follow_link() }

task save {
  restart on play.tonight

  saving.save(play.tonight)
}

task catch_up { await back.catch_up_on_each_return() }

view Page() {
  <main class="dark table {page_layout.classes.page}" on.keydown={keys.press(event)}>
    <header class="masthead">
      <h1>"Gnaw the Lion Free"</h1>
      <Toolbar/>
    </header>
    <Horizon turns_done={play.game.turns_done} is_freed={play.status == :freed}/>
    <div class="stage"><Board key={(play.level, play.number)}/></div>
    <div class="panel">
      if play.outcome is some(verdict) {
        <Ending verdict={verdict}/>
      } else {
        <Tray/>
        if play.game.trapper is some(him) { <TrapperLine him={him}/> }
        <Planner/>
      }
    </div>
    <dialog.ConfirmDialog/>
    <toasts.ToastList/>
  </main>
}
