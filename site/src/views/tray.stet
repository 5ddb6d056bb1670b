import browser
import icons { Icon }
import ../picture/paint_map { coats_per_batch }
import ../picture/paint_tray
import ../picture/shapes { Point }
import ../picture/sheet { Sheet, blank_sheet }
import ../rules/caller { call }
import ../rules/words
import ../state/darkroom
import ../state/playback

const developing_ms = 850.0

pub view Tray() {
  <div class="tray">
    // Another election or another order needs a fresh sheet.
    <Picture key={(darkroom.election, darkroom.night.ids())}/>
    for district, town in darkroom.atlas.towns key district {
      <Label district={district} town={town}/>
    }
  </div>
}

view Picture() {
  var canvas: HTMLCanvasElement? = none
  var sheet: Sheet? = none

  fn show(coats: Int) {
    target = @canvas else return

    // Grains can't be taken off a sheet, so going back in time starts a new one.
    if @sheet is none or (@sheet?.coats else 0) > coats {
      @sheet = blank_sheet(target, darkroom.atlas)
    }

    if edit @sheet is some(sheet) {
      sheet.develop(darkroom.atlas, darkroom.night, playback.moment, coats)
      sheet.show(target, darkroom.atlas, darkroom.night)
    }
  }

  task develop {
    run while @canvas is not none
    restart on playback.moment

    wanted = playback.moment * coats_per_batch
    had = @sheet?.coats else 0
    if had < wanted and not Window.matches_media("(prefers-reduced-motion: reduce)") {
      show(had)
      began = await Window.next_frame()
      loop {
        done = (await Window.next_frame() - began) / developing_ms
        if done >= 1.0 { break }
        show(had + (F64(wanted - had) * done).to_int_clamped(0, wanted - had))
      }
    }

    show(wanted)
  }

  <canvas
    id="map"
    width="1344"
    height="864"
    role="img"
    aria-label="The map of {darkroom.election.place} at {words.clock(playback.moment)}"
    on.mount={@canvas = element}
  ></canvas>
}

view Label(district: Size, town: Point) {
  verdict = call(darkroom.night.returns(:district(district), playback.moment))
  name = darkroom.election.districts.get(district) else return

  <button
    class="label plain"
    aria-pressed={playback.race == :district(district)}
    on.click={playback.watch(district)}
    class.amber={verdict == :called(:amber)}
    class.cyan={verdict == :called(:cyan)}
    style.left="{(town.x + paint_tray.inset) / paint_tray.width * 100.0}%"
    style.top="{(town.y + paint_tray.inset) / paint_tray.height * 100.0}%"
  >
    if verdict is :called(_) { <Icon name={icons.check}/> }
    if verdict == :tied { <Icon name={icons.equal}/> }
    {name}
  </button>
}
