import icons { Icon }
import router
import widgets/dialog
import ../rules/caller { Side }
import ../rules/draft { Draft, DraftBatch, DraftDistrict, WonBy, blank }
import ../rules/election { Kind, max_name_length }
import ../rules/form { Form }
import ../rules/invent { invent }
import ../rules/sample { sample }
import ../rules/words
import ../state/casting
import ../state/darkroom

// The teacher's form. Nothing in the darkroom changes until its ballots are cast.
pub view Editor(on.close) {
  var form = Form(darkroom.election)

  task guard_changes {
    run while @form.has_changes()

    await router.ask_before_leaving(casting.discard_question)
  }

  action start_over(fresh: Draft) {
    skip if running

    if await casting.may_discard(@form) { @form.start_over(fresh) }
  }

  action cast() {
    skip if running

    election = @form.submit() else return
    if await casting.cast(@form, election) { await on.close() }
  }

  action cancel() {
    skip if running

    if await casting.may_discard(@form) { await on.close() }
  }

  <dialog.AlertDialog
    class="editor"
    role="dialog"
    aria-labelledby="editor-title"
    on.close={cancel()}
  >
    <form on.submit={cast()}>
      <header class="section-head">
        <h2 id="editor-title">"Invent an election"</h2>
        <div class="row">
          <span class="muted">"Start over from"</span>
          <button type="button" class="small" on.click={start_over(blank(random_seed()))}>
            "A blank form"
          </button>
          <button type="button" class="small" on.click={start_over(Draft(invent(random_seed())))}>
            "A surprise"
          </button>
          <button type="button" class="small" on.click={start_over(Draft(sample))}>
            "The sample"
          </button>
        </div>
      </header>
      <div class="fields"><Fields draft={edit @form.draft}/></div>
      <footer>
        <Summary form={@form}/>
        <button type="button" on.click={cancel()}>"Cancel"</button>
        <button class="primary">"Cast these ballots"</button>
      </footer>
    </form>
  </dialog.AlertDialog>
}

fn random_seed() -> u16 { u16(Random.below(65_536)) }

view Summary(form: Form) {
  draft = form.draft

  <div class="summary">
    <p class="totals">
      "Every night will end "
      if draft.won_by == :seats {
        <strong class="amber">{draft.seats_for(Side.amber).with_noun("seat")}</strong>
        " to "
        <strong class="cyan">{draft.seats_for(Side.cyan).with_commas()}</strong>
        if draft.seats_for(none) > 0 { ", with {draft.seats_for(none).with_commas()} to nobody" }
        ", and "
      }
      <strong class="amber">{draft.votes(:amber).with_commas()}</strong>
      " to "
      <strong class="cyan">{draft.votes(:cyan).with_commas()}</strong>
    </p>
    if form.advice() is some(advice) {
      <p class="danger" role="alert">{advice}</p>
    } else if not darkroom.prints.is_empty() {
      <p class="muted">
        if form.is_started_over {
          "A new election clears the line."
        } else {
          "The nights on the line will be recounted."
        }
      </p>
    }
  </div>
}

view Fields(edit draft: Draft) {
  <div class="names">
    <label>"Place" <input autofocus maxlength={max_name_length} value={edit @draft.place}/></label>
    <label class="amber">
      "Orange candidate" <input maxlength={max_name_length} value={edit @draft.amber_name}/>
    </label>
    <label class="cyan">
      "Blue candidate" <input maxlength={max_name_length} value={edit @draft.cyan_name}/>
    </label>
    <label>
      "Won by"
      <select value={edit @draft.won_by}>
        for rule in WonBy.all { <option value={rule.name}>{rule.label}</option> }
      </select>
    </label>
  </div>
  <div class="districts" tabindex="-1">
    for at, district in @draft.districts {
      <District
        title="District {at + 1}"
        district={edit @draft.districts[at]}
        has_seats={@draft.won_by == :seats}
        on.add={@draft.add_batch(at, value)}
        on.remove={@draft.districts.retain(other => other.id != district.id)}
      />
    }
    <button
      type="button"
      class="add-district"
      disabled={not @draft.has_room()}
      on.click={@draft.add_district()}
    >
      if @draft.has_room() { "Add a district" } else { "The map is full" }
    </button>
  </div>
}

view District(title: Str, edit district: DraftDistrict, has_seats: Bool, on.add: Kind, on.remove) {
  <div class="district" role="group" aria-label={title}>
    <div class="district-name">
      <input
        aria-label="{title} name"
        placeholder="Name this district"
        maxlength={max_name_length}
        value={edit @district.name}
      />
      <button type="button" class="ghost icon" aria-label="Remove {title}" on.click={on.remove()}>
        <Icon name={icons.trash_2}/>
      </button>
    </div>
    if has_seats {
      <label class="seat-count">
        "Seats"
        <input
          inputmode="numeric"
          aria-label="{title} seats"
          aria-invalid={@district.valid_seats() is none}
          value={edit @district.seats}
        />
      </label>
    }
    for at, batch in @district.batches {
      <BatchFields
        title="{title} batch {at + 1}"
        batch={edit @district.batches[at]}
        on.remove={@district.batches.retain(other => other.id != batch.id)}
      />
    }
    <div class="add-batch">
      for kind in Kind.all {
        <button
          type="button"
          class="ghost small"
          aria-label="Add a {kind.name} batch to {title}"
          disabled={not @district.has_room()}
          on.click={on.add(kind)}
        >
          "+ {kind.label}"
        </button>
      }
    </div>
  </div>
}

view BatchFields(title: Str, edit batch: DraftBatch, on.remove) {
  <div class="batch">
    <span>{@batch.kind.label}</span>
    <input
      class="amber"
      inputmode="numeric"
      placeholder="Orange"
      aria-label="{title} orange ballots"
      value={edit @batch.amber}
    />
    <input
      class="cyan"
      inputmode="numeric"
      placeholder="Blue"
      aria-label="{title} blue ballots"
      value={edit @batch.cyan}
    />
    <button type="button" class="ghost icon" aria-label="Remove {title}" on.click={on.remove()}>
      <Icon name={icons.x}/>
    </button>
  </div>
}
