import icons { Icon }
import ../rules/words
import ../state/darkroom
import ../state/playback

// The controls that move through the night.
pub view Transport() {
  <div class="transport" role="group" aria-label="The count">
    <button class="primary" on.click={playback.play_or_pause()}>
      if playback.is_playing {
        <Icon name={icons.pause}/>
        "Pause"
      } else {
        <Icon name={icons.play}/>
        if playback.is_over { "Count again" } else { "Count" }
      }
    </button>
    <Jump label="Back to the start" to={0}><Icon name={icons.skip_back}/></Jump>
    <Jump label="Previous batch" to={playback.moment - 1}><Icon name={icons.chevron_left}/></Jump>
    <input
      type="range"
      aria-label="Time of night"
      aria-valuetext={words.clock(playback.moment)}
      min="0"
      max={darkroom.night.end()}
      value={playback.moment}
      on.input={playback.go_to(value)}
    />
    <Jump label="Next batch" to={playback.moment + 1}><Icon name={icons.chevron_right}/></Jump>
    <Jump
      label={words.next_call_label(playback.next_call, darkroom.is_sealed)}
      to={playback.next_call else playback.moment}
    >
      <Icon name={icons.chevrons_right}/>
    </Jump>
    <Jump label="Skip to the end" to={darkroom.night.end()}><Icon name={icons.skip_forward}/></Jump>
  </div>
}

view Jump(label: Str, to: Int, children: view()) {
  <button
    class="ghost icon"
    aria-label={label}
    data-tip={label}
    disabled={to == playback.moment or to < 0 or to > darkroom.night.end()}
    on.click={playback.go_to(to)}
  >
    children()
  </button>
}
