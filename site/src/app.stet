import ./play
import ./views/board { Board }

view Page() {
  <main class="dark table">
    <header class="masthead">
      <h1>"Gnaw the Lion Free"</h1>
    </header>
    <div class="stage"><Board key={(play.level, play.number)}/></div>
  </main>
}
