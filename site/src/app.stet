import widgets/tooltips
import ./views/scoreboard { Scoreboard }
import ./views/transport { Transport }
import ./views/tray { Tray }

view Page() {
  <div class="room dark">
    <header class="masthead">
      <hgroup>
        <h1>"Election Night Darkroom"</h1>
        <p>"The ballots are already cast. All you can change is the order they're counted in."</p>
      </hgroup>
    </header>
    <main>
      <div class="bench">
        <div class="stack">
          <Tray/>
          <Transport/>
        </div>
        <Scoreboard/>
      </div>
    </main>
    <tooltips.Tooltips/>
  </div>
}
