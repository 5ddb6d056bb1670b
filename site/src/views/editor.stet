import icons { Icon }
import router
import widgets/dialog
import ../rules/caller { Side }
import ../rules/draft { Draft, DraftBatch, DraftDistrict, WonBy, blank }
import ../rules/election { Kind, max_name_length }
import ../rules/invent { invent }
import ../rules/sample { sample }
import ../rules/words
import ../state/darkroom
import ../state/playback

// The teacher's form. Nothing in the darkroom changes until it's saved.
pub view Editor(on.close) {
  var opened_on = darkroom.election
  var draft = Draft(darkroom.election)
  var untouched = Draft(darkroom.election)
  var is_new = false
  var has_tried_saving = false
  live has_changes = @draft != @untouched

  task guard_changes {
    run while @has_changes

    await router.ask_before_leaving("Discard your changes?")
  }

  fn may_discard() -> Bool {
    if not @has_changes { return true }
    await dialog.confirm("Discard your changes?", accept: "Discard", decline: "Keep editing")
  }

  action start_from(fresh: Draft) {
    skip if running

    if not await may_discard() { return }
    @untouched = fresh
    @draft = fresh
    @is_new = true
    @has_tried_saving = false
  }

  fn may_replace() -> Bool {
    darkroom.catch_up()
    detail = if darkroom.election != @opened_on {
      "It was saved while this form was open, so the form doesn't have its changes."
    } else if @is_new and darkroom.has_saved_work() {
      "Its ballots, its counting order and any nights on the line will go."
    } else {
      return true
    }

    await dialog.confirm(
      "Replace the election of {darkroom.election.place}?",
      detail: detail,
      accept: "Replace it",
      decline: "Keep editing",
    )
  }

  action save() {
    skip if running

    @has_tried_saving = true
    election = @draft.finish() catch _ { return }
    if not await may_replace() { return }
    if @is_new { darkroom.start_afresh(election) } else { darkroom.revise(election) }
    playback.rewind()
    await on.close()
  }

  action cancel() {
    skip if running

    if await may_discard() { await on.close() }
  }

  <dialog.AlertDialog
    class="editor"
    role="dialog"
    aria-labelledby="editor-title"
    on.close={cancel()}
  >
    <form on.submit={save()}>
      <header class="section-head">
        <h2 id="editor-title">"Invent an election"</h2>
        <div class="row">
          <span class="muted">"Start over from"</span>
          <button type="button" class="small" on.click={start_from(blank(random_seed()))}>
            "A blank form"
          </button>
          <button type="button" class="small" on.click={start_from(Draft(invent(random_seed())))}>
            "A surprise"
          </button>
          <button type="button" class="small" on.click={start_from(Draft(sample))}>
            "The sample"
          </button>
        </div>
      </header>
      <div class="fields"><Fields draft={edit @draft}/></div>
      <footer>
        <Summary draft={@draft} is_new={@is_new} shows_advice={@has_tried_saving}/>
        <button type="button" on.click={cancel()}>"Cancel"</button>
        <button class="primary">"Cast these ballots"</button>
      </footer>
    </form>
  </dialog.AlertDialog>
}

fn random_seed() -> u16 { u16(Random.below(65_536)) }

view Summary(draft: Draft, is_new: Bool, shows_advice: Bool) {
  <div class="summary">
    <p class="totals">
      "Every night will end "
      if draft.won_by == :seats {
        <strong class="amber">{draft.seats_for(Side.amber).with_noun("seat")}</strong>
        " to "
        <strong class="cyan">{draft.seats_for(Side.cyan).with_commas()}</strong>
        if draft.seats_for(none) > 0 { ", with {draft.seats_for(none).with_commas()} to nobody" }
        ", and "
      }
      <strong class="amber">{draft.votes(:amber).with_commas()}</strong>
      " to "
      <strong class="cyan">{draft.votes(:cyan).with_commas()}</strong>
    </p>
    if shows_advice and draft.advice() is some(advice) {
      <p class="danger" role="alert">{advice}</p>
    } else if not darkroom.prints.is_empty() {
      <p class="muted">
        if is_new {
          "A new election clears the line."
        } else {
          "The nights on the line will be recounted."
        }
      </p>
    }
  </div>
}

view Fields(edit draft: Draft) {
  <div class="names">
    <label>"Place" <input autofocus maxlength={max_name_length} value={edit @draft.place}/></label>
    <label class="amber">
      "Orange candidate" <input maxlength={max_name_length} value={edit @draft.amber_name}/>
    </label>
    <label class="cyan">
      "Blue candidate" <input maxlength={max_name_length} value={edit @draft.cyan_name}/>
    </label>
    <label>
      "Won by"
      <select value={edit @draft.won_by}>
        for rule in WonBy.all { <option value={rule.name}>{rule.label}</option> }
      </select>
    </label>
  </div>
  <div class="districts" tabindex="-1">
    for at, district in @draft.districts {
      <District
        title="District {at + 1}"
        district={edit @draft.districts[at]}
        has_seats={@draft.won_by == :seats}
        on.add={@draft.add_batch(at, value)}
        on.remove={@draft.districts.retain(other => other.id != district.id)}
      />
    }
    <button
      type="button"
      class="add-district"
      disabled={not @draft.has_room()}
      on.click={@draft.add_district()}
    >
      if @draft.has_room() { "Add a district" } else { "The map is full" }
    </button>
  </div>
}

view District(title: Str, edit district: DraftDistrict, has_seats: Bool, on.add: Kind, on.remove) {
  <div class="district" role="group" aria-label={title}>
    <div class="district-name">
      <input
        aria-label="{title} name"
        placeholder="Name this district"
        maxlength={max_name_length}
        value={edit @district.name}
      />
      <button type="button" class="ghost icon" aria-label="Remove {title}" on.click={on.remove()}>
        <Icon name={icons.trash_2}/>
      </button>
    </div>
    if has_seats {
      <label class="seat-count">
        "Seats"
        <input
          inputmode="numeric"
          aria-label="{title} seats"
          aria-invalid={@district.valid_seats() is none}
          value={edit @district.seats}
        />
      </label>
    }
    for at, batch in @district.batches {
      <BatchFields
        title="{title} batch {at + 1}"
        batch={edit @district.batches[at]}
        on.remove={@district.batches.retain(other => other.id != batch.id)}
      />
    }
    <div class="add-batch">
      for kind in Kind.all {
        <button
          type="button"
          class="ghost small"
          aria-label="Add a {kind.name} batch to {title}"
          disabled={not @district.has_room()}
          on.click={on.add(kind)}
        >
          "+ {kind.label}"
        </button>
      }
    </div>
  </div>
}

view BatchFields(title: Str, edit batch: DraftBatch, on.remove) {
  <div class="batch">
    <span>{@batch.kind.label}</span>
    <input
      class="amber"
      inputmode="numeric"
      placeholder="Orange"
      aria-label="{title} orange ballots"
      value={edit @batch.amber}
    />
    <input
      class="cyan"
      inputmode="numeric"
      placeholder="Blue"
      aria-label="{title} blue ballots"
      value={edit @batch.cyan}
    />
    <button type="button" class="ghost icon" aria-label="Remove {title}" on.click={on.remove()}>
      <Icon name={icons.x}/>
    </button>
  </div>
}
