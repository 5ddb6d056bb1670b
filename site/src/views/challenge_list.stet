import icons { Icon }
import ../rules/challenges { Challenge }
import ../state/darkroom
import ../state/playback

pub view ChallengeList() {
  <section aria-labelledby="challenges-title">
    <header class="section-head">
      <hgroup>
        <h2 id="challenges-title">"Trick shots"</h2>
        <p>"Each can be done without changing a single ballot."</p>
      </hgroup>
    </header>
    if darkroom.challenges.is_empty() {
      <p class="muted">
        if darkroom.scoring.is_by_seats() {
          "Every district is tied, so there's no trick to play."
        } else {
          "Every batch is evenly split, so there's no trick to play."
        }
      </p>
    }
    <ul class="challenges">
      for challenge in darkroom.challenges { <Card challenge={challenge}/> }
    </ul>
  </section>
}

view Card(challenge: Challenge) {
  live is_met = challenge.is_met(darkroom.night)
  stunt = challenge.stunt

  <li class.met={@is_met}>
    <h3>{stunt.title}</h3>
    if @is_met { <span class="done"><Icon name={icons.check}/>"Done"</span> }
    <p class="brief">{challenge.brief(darkroom.election)}</p>
    <p class="score">
      "This order: {challenge.describe(stunt.score(darkroom.night, challenge.scoring))}"
    </p>
    <button
      class="small"
      aria-label="Show me: {stunt.title}"
      on.click={playback.replay(challenge.solution)}
    >
      "Show me"
    </button>
  </li>
}
