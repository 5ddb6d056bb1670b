import widgets/dialog
import widgets/toasts
import widgets/tooltips
import ./views/challenge_list { ChallengeList }
import ./views/district_table { DistrictTable }
import ./views/guide { Guide }
import ./views/line { Line }
import ./views/masthead { Masthead }
import ./views/scoreboard { Scoreboard }
import ./views/strip { Strip }
import ./views/transport { Transport }
import ./views/tray { Tray }
import ./state/darkroom
import ./state/no_peeking
import ./state/playback

// Nothing but its own switch turns No peeking off.
claim never uses darkroom.lift_seal except [no_peeking.set_sealed]
claim never uses no_peeking.set_sealed except [Masthead]

// A new election never replaces saved work without asking, whether it's from the form or a link.
claim before darkroom.start_afresh(_) {
  darkroom.has_saved_work() returned false or dialog.confirm(accept: "Replace it") returned true
}

claim before darkroom.open(handout) {
  darkroom.loss_from(handout) returned none or dialog.confirm(accept: "Open it") returned true
}

view Page() {
  <div id="top" class="room dark">
    <Masthead/>
    <main>
      <div class="bench">
        <div class="stack">
          <Tray/>
          <Transport/>
        </div>
        <Scoreboard/>
      </div>
      <Strip/>
      if no_peeking.has_secrets {
        <p class="muted">
          "The trick shots and the line would give away the result, so they're put away until the count ends."
        </p>
      } else {
        <ChallengeList/>
        <Line/>
      }
      <DistrictTable/>
    </main>
    <Guide/>
    <dialog.ConfirmDialog/>
    <toasts.ToastList/>
    // An open tip keeps its words, so it has to close when the count passes the call that it names.
    <tooltips.Tooltips key={playback.next_call}/>
  </div>
}
