import icons { Icon }
import ../state/darkroom
import ../state/no_peeking
import ../state/sharing
import ./editor { Editor }

pub view Masthead() {
  var is_editing = false

  action open_editor() {
    skip if running

    if await no_peeking.may_show_ballots() { @is_editing = true }
  }

  <header class="masthead">
    <hgroup>
      <h1>"Election Night Darkroom"</h1>
      <p>"The ballots are already cast. How much drama can the counting order add?"</p>
    </hgroup>
    <div class="row">
      <label data-tip="Seals the uncounted batches, so that you know only what the caller knows">
        <input
          type="checkbox"
          role="switch"
          checked={darkroom.is_sealed}
          on.change={no_peeking.set_sealed(checked)}
        />
        "No peeking"
      </label>
      <button
        class="ghost icon"
        aria-label="Undo"
        data-tip="Undo"
        disabled={not darkroom.history.can_undo()}
        on.click={darkroom.step_back()}
      >
        <Icon name={icons.undo_2}/>
      </button>
      <button
        class="ghost icon"
        aria-label="Redo"
        data-tip="Redo"
        disabled={not darkroom.history.can_redo()}
        on.click={darkroom.step_forward()}
      >
        <Icon name={icons.redo_2}/>
      </button>
      <button aria-label="Copy link" on.click={sharing.copy_link()}>
        <Icon name={icons.link}/><span class="wide-only">"Copy link"</span>
      </button>
      <button aria-label="Invent an election" on.click={open_editor()}>
        <Icon name={icons.pencil}/><span class="wide-only">"Invent an election"</span>
      </button>
    </div>
  </header>
  if @is_editing { <Editor on.close={@is_editing = false}/> }
}
