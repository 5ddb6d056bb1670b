import ../rules/caller { Returns, Side }
import ../rules/words
import ../state/darkroom
import ../state/playback

pub view Scoreboard() {
  live returns = darkroom.night.returns(:overall, playback.moment)

  <section class="scoreboard" aria-label="Returns">
    <header>
      <p class="clock">{words.clock(playback.moment)}</p>
      <p class="progress">"{playback.moment} of {darkroom.night.end()} batches in"</p>
    </header>
    <div>
      <h2 class="headline" aria-live="polite">{words.headline(darkroom.election, @returns)}</h2>
      <p class="reason">{words.reason(@returns)}</p>
    </div>
    <dl class="tallies">
      <Tally side={:amber} returns={@returns}/>
      <Tally side={:cyan} returns={@returns}/>
      <div><dt>"Uncounted"</dt><dd>{@returns.uncounted.with_commas()}</dd></div>
    </dl>
  </section>
}

view Tally(side: Side, returns: Returns) {
  <div class="{side.name}">
    <dt>{darkroom.election.candidate(side)}</dt>
    <dd>{returns.votes(side).with_commas()}</dd>
  </div>
}
