import ../picture/paint_band { Chart }
import ../rules/caller { Side, Standing }
import ../rules/story
import ../rules/words
import ../state/darkroom
import ../state/playback
import ./band { Band }

pub view Scoreboard() {
  live scoring = darkroom.election.scoring(playback.race)
  live standing = darkroom.night.standing(@scoring, playback.moment)
  live returns = darkroom.night.returns(playback.race, playback.moment)
  live chart = Chart {
    scoring: @scoring,
    timeline: story.timeline(darkroom.night, @scoring),
    moment: playback.moment,
    certain_at: story.called_by(darkroom.night, @scoring, playback.moment),
    shows_future: not darkroom.is_sealed,
  }

  <section class="scoreboard" aria-label="Returns">
    <header>
      <p class="clock">{words.clock(playback.moment)}</p>
      if playback.race is :district(index) {
        <p class="race">"{darkroom.election.districts[index]} only"</p>
        <button class="small" on.click={playback.watch(none)}>"Watch all districts"</button>
      } else {
        <p class="race">{darkroom.election.place}</p>
        <p class="progress">
          "{playback.moment} of {darkroom.night.end().with_noun("batch", "batches")} in"
        </p>
      }
    </header>
    <div>
      <h2 class="headline" aria-live="polite">
        {words.headline(darkroom.election, @standing, @returns)}
      </h2>
      <p class="reason">{words.reason(darkroom.election, @scoring, @standing, @returns)}</p>
    </div>
    if @scoring.is_by_seats() {
      <h3>"Seats"</h3>
      <SeatTallies standing={@standing}/>
      <h3>"Ballots"</h3>
    }
    <dl class="tallies">
      for side in Side.all {
        <Tally side={side} number={@returns.standing().won(side)}/>
      }
      <div><dt>"Uncounted"</dt><dd>{@returns.uncounted.with_commas()}</dd></div>
    </dl>
    <figure>
      <div class="paper"><Band chart={@chart}/></div>
      <figcaption>
        <p class="possible">{words.possible(darkroom.election, @scoring, @standing)}</p>
        <p class="share">
          if @scoring.is_by_seats() {
            "The lead in seats won"
          } else {
            "How the counted ballots are split"
          }
          if not darkroom.is_sealed and not playback.is_over { " (dotted: still to come)" }
        </p>
      </figcaption>
    </figure>
  </section>
}

view SeatTallies(standing: Standing) {
  <dl class="seats">
    for side in Side.all { <Tally side={side} number={standing.won(side)}/> }
    <div><dt>"Undecided"</dt><dd>{standing.undecided.with_commas()}</dd></div>
    if standing.nobody > 0 {
      <div><dt>"Nobody"</dt><dd>{standing.nobody.with_commas()}</dd></div>
    }
  </dl>
}

view Tally(side: Side, number: Int) {
  <div class="{side.name}">
    <dt>{darkroom.election.candidate(side)}</dt>
    <dd>{number.with_commas()}</dd>
  </div>
}
