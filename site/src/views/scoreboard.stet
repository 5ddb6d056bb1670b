import ../picture/paint_band { Chart }
import ../rules/caller { Returns, Side }
import ../rules/story
import ../rules/words
import ../state/darkroom
import ../state/playback
import ./band { Band }

pub view Scoreboard() {
  live scoring = darkroom.election.scoring(playback.race)
  live returns = darkroom.night.returns(playback.race, playback.moment)
  live chart = Chart {
    scoring: @scoring,
    timeline: story.timeline(darkroom.night, @scoring),
    moment: playback.moment,
    certain_at: story.called_by(darkroom.night, @scoring, playback.moment),
    shows_future: not darkroom.is_sealed,
  }

  <section class="scoreboard" aria-label="Returns">
    <header>
      <p class="clock">{words.clock(playback.moment)}</p>
      if playback.race is :district(index) {
        <p class="race">"{darkroom.election.districts[index]} only"</p>
        <button class="small" on.click={playback.watch(none)}>"Watch all districts"</button>
      } else {
        <p class="race">{darkroom.election.place}</p>
        <p class="progress">
          "{playback.moment} of {darkroom.night.end().with_noun("batch", "batches")} in"
        </p>
      }
    </header>
    <div>
      <h2 class="headline" aria-live="polite">{words.headline(darkroom.election, @returns)}</h2>
      <p class="reason">{words.reason(@returns)}</p>
    </div>
    <dl class="tallies">
      <Tally side={:amber} returns={@returns}/>
      <Tally side={:cyan} returns={@returns}/>
      <div><dt>"Uncounted"</dt><dd>{@returns.uncounted.with_commas()}</dd></div>
    </dl>
    <figure>
      <div class="paper"><Band chart={@chart}/></div>
      <figcaption>
        <p class="possible">{words.possible(darkroom.election, @returns)}</p>
        <p class="share">
          "How the counted ballots are split"
          if not darkroom.is_sealed and not playback.is_over { " (dotted: still to come)" }
        </p>
      </figcaption>
    </figure>
  </section>
}

view Tally(side: Side, returns: Returns) {
  <div class="{side.name}">
    <dt>{darkroom.election.candidate(side)}</dt>
    <dd>{returns.votes(side).with_commas()}</dd>
  </div>
}
