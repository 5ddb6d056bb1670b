import icons { Icon }
import ../state/darkroom

pub view Masthead() {
  <header class="masthead">
    <hgroup>
      <h1>"Election Night Darkroom"</h1>
      <p>"The ballots are already cast. How much drama can the counting order add?"</p>
    </hgroup>
    <div class="row">
      <button
        class="ghost icon"
        aria-label="Undo"
        data-tip="Undo"
        disabled={not darkroom.history.can_undo()}
        on.click={darkroom.step_back()}
      >
        <Icon name={icons.undo_2}/>
      </button>
      <button
        class="ghost icon"
        aria-label="Redo"
        data-tip="Redo"
        disabled={not darkroom.history.can_redo()}
        on.click={darkroom.step_forward()}
      >
        <Icon name={icons.redo_2}/>
      </button>
    </div>
  </header>
}
