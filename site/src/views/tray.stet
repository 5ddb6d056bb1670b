import browser
import icons { Icon }
import ../picture/labels { Bounds }
import ../picture/paint_map { coats_per_batch }
import ../picture/paint_tray
import ../picture/shapes { Point }
import ../picture/sheet { Sheet, blank_sheet }
import ../rules/caller { call }
import ../rules/words
import ../state/darkroom
import ../state/playback

const developing_ms = 850.0

pub view Tray() {
  var names_fit = true
  live towns = darkroom.atlas.towns
  live places = if @names_fit { @towns } else { labels.number_spots(@towns) }

  <div class="tray">
    // Another election or another order needs a fresh sheet.
    <Picture key={(darkroom.election, darkroom.night.ids())}/>
    <StandIns key={darkroom.election} on.measure={@names_fit = value}/>
    for district, place in @places key district {
      <Label district={district} place={place} is_number={not @names_fit}/>
    }
  </div>
  if not @names_fit {
    <ol class="key" aria-label="Key to the map">
      for district, name in darkroom.election.districts key district {
        <li><b>{district + 1}</b>" {name}"</li>
      }
    </ol>
  }
}

view Picture() {
  var canvas: HTMLCanvasElement? = none
  var sheet: Sheet? = none

  fn show(coats: Int) {
    target = @canvas else return

    // Grains can't be taken off a sheet, so going back in time starts a new one.
    if @sheet is none or (@sheet?.coats else 0) > coats {
      @sheet = blank_sheet(target, darkroom.atlas)
    }

    if edit @sheet is some(sheet) {
      sheet.develop(darkroom.atlas, darkroom.night, playback.moment, coats)
      sheet.show(target, darkroom.atlas, darkroom.night)
    }
  }

  task develop {
    run while @canvas is not none
    restart on playback.moment

    wanted = playback.moment * coats_per_batch
    had = @sheet?.coats else 0
    if had < wanted and not Window.matches_media("(prefers-reduced-motion: reduce)") {
      show(had)
      began = await Window.next_frame()
      loop {
        done = (await Window.next_frame() - began) / developing_ms
        if done >= 1.0 { break }
        show(had + (F64(wanted - had) * done).to_int_clamped(0, wanted - had))
      }
    }

    show(wanted)
  }

  <canvas
    id="map"
    width="1344"
    height="864"
    role="img"
    aria-label="The map of {darkroom.election.place} at {words.clock(playback.moment)}"
    on.mount={@canvas = element}
  ></canvas>
}

// Only the browser knows how much room a name takes, so these unseen copies are measured. Each has
// a call's mark, so that the map doesn't change to numbers partway through the count.
view StandIns(on.measure: Bool) {
  fn keep_measuring(layer: HTMLElement) {
    names = layer.children.list()
    observer = ResizeObserver(_ => {
      on.measure(labels.all_fit(names.map(name => bounds_of(name)), bounds_of(layer)))
    })

    observer.observe(layer)
    for name in names { observer.observe(name) }
  }

  <div class="stand-ins" on.mount={keep_measuring(element)}>
    for district, town in darkroom.atlas.towns key district {
      <span style.left="{percent_across(town)}%" style.top="{percent_down(town)}%">
        <Icon name={icons.check}/>{darkroom.election.districts[district]}
      </span>
    }
  </div>
}

fn bounds_of(element: Element) -> Bounds {
  box = element.get_bounding_client_rect()
  Bounds { left: box.left, top: box.top, right: box.right, bottom: box.bottom }
}

fn percent_across(place: Point) -> F64 { (place.x + paint_tray.inset) / paint_tray.width * 100.0 }
fn percent_down(place: Point) -> F64 { (place.y + paint_tray.inset) / paint_tray.height * 100.0 }

view Label(district: Size, place: Point, is_number: Bool) {
  verdict = call(darkroom.night.returns(:district(district), playback.moment))
  name = darkroom.election.districts.get(district) else return

  <button
    class="label plain"
    aria-label={name}
    aria-pressed={playback.race == :district(district)}
    on.click={playback.watch(district)}
    class.numbered={is_number}
    class.amber={verdict == :called(:amber)}
    class.cyan={verdict == :called(:cyan)}
    style.left="{percent_across(place)}%"
    style.top="{percent_down(place)}%"
  >
    if verdict is :called(_) { <Icon name={icons.check}/> }
    if verdict == :tied { <Icon name={icons.equal}/> }
    if is_number { "{district + 1}" } else { "{name}" }
  </button>
}
