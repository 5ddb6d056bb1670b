import widgets/tooltips
import ./views/challenge_list { ChallengeList }
import ./views/district_table { DistrictTable }
import ./views/line { Line }
import ./views/masthead { Masthead }
import ./views/scoreboard { Scoreboard }
import ./views/strip { Strip }
import ./views/transport { Transport }
import ./views/tray { Tray }

view Page() {
  <div id="top" class="room dark">
    <Masthead/>
    <main>
      <div class="bench">
        <div class="stack">
          <Tray/>
          <Transport/>
        </div>
        <Scoreboard/>
      </div>
      <Strip/>
      <ChallengeList/>
      <Line/>
      <DistrictTable/>
    </main>
    <tooltips.Tooltips/>
  </div>
}
