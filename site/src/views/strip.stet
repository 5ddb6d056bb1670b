import icons { Icon }
import extra/sortable { Sortable }
import widgets/menus { Menu, MenuItem }
import ../rules/calls { Tag }
import ../rules/election { Batch, Kind }
import ../rules/recipes { Recipe }
import ../rules/words
import ../state/darkroom
import ../state/no_peeking
import ../state/playback
import ./line { HangButton }

live tags = calls.tags(darkroom.election, darkroom.night)

// The batches, as the frames of a film that can be cut and spliced.
pub view Strip() {
  <section aria-labelledby="strip-title">
    <header class="section-head">
      <hgroup>
        <h2 id="strip-title">"Counting order"</h2>
        <p>"Drag the batches about to manufacture a landslide or a comeback."</p>
      </hgroup>
      <div class="row">
        <Menu>
          view label() { "Sort" <Icon name={icons.chevron_down}/> }
          for recipe in Recipe.all {
            <MenuItem on.click={darkroom.reorder(recipe.order(darkroom.election.batches))}>
              {recipe.label}
            </MenuItem>
          }
        </Menu>
        <button on.click={darkroom.shuffle()}><Icon name={icons.shuffle}/>"Shuffle"</button>
        <button on.click={darkroom.reorder(darkroom.night.ids().reversed())}>
          <Icon name={icons.arrow_left_right}/>"Reverse"
        </button>
        if not no_peeking.has_secrets { <HangButton/> }
      </div>
    </header>
    <Sortable
      class="film"
      label="Batches"
      flow={:across}
      items={darkroom.night.order}
      id={batch => batch.id}
      name={batch => batch_name(batch)}
      on.move={move_batch(value)}
    >
      view row(batch) { <Frame batch={batch}/> }
    </Sortable>
  </section>
}

fn move_batch(move: sortable.Move<Int>) {
  var ids = darkroom.night.ids()
  move.apply(edit ids, id => id)
  darkroom.reorder(ids)
}

fn district_name(batch: Batch) -> Text { darkroom.election.districts[batch.district] }

// This leaves out the tags, or a drop would be announced with those that the batch had before it.
fn batch_name(batch: Batch) -> Text { "{district_name(batch)} {batch.kind.name}" }

view Frame(batch: Batch) {
  position = darkroom.night.order.find(batch) else return

  <div
    class="frame"
    class.counted={position < playback.moment}
    class.latest={position + 1 == playback.moment}
  >
    <span class="due">{words.clock(position + 1)}</span>
    <strong>{district_name(batch)}</strong>
    <span class="kind"><KindIcon kind={batch.kind}/>{batch.kind.label}</span>
    if darkroom.is_sealed and position >= playback.moment {
      <span class="split sealed"></span>
      <span class="votes">"{batch.size().with_commas()} sealed"</span>
    } else {
      <Split batch={batch}/>
      // These would tell how a sealed batch was cast, just as its ballots would.
      <div class="tags">
        for at, tag in @tags[position] key at { <FrameTag tag={tag}/> }
      </div>
    }
  </div>
}

view FrameTag(tag: Tag) {
  <p
    class="tag"
    class.amber={tag == :called(:amber)}
    class.cyan={tag == :called(:cyan)}
    class.election={tag == :certain}
  >
    {words.tag_text(darkroom.election, tag)}
  </p>
}

view Split(batch: Batch) {
  <span class="split">
    <span style.width="{F64(batch.amber * 100) / F64(batch.size())}%"></span>
  </span>
  <span class="votes">
    <span class="amber">{batch.amber.with_commas()}</span>
    <span class="sr-only">" to "</span>
    <span class="cyan">{batch.cyan.with_commas()}</span>
  </span>
}

view KindIcon(kind: Kind) {
  match kind {
    :town => <Icon name={icons.building_2}/>
    :country => <Icon name={icons.wheat}/>
    :mail => <Icon name={icons.mail}/>
  }
}
