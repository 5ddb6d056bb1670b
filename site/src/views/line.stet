import browser
import icons { Icon }
import ../picture/ink
import ../picture/island { map_width }
import ../picture/paint_band { Chart }
import ../picture/paint_map { coats_per_batch }
import ../rules/caller { Side }
import ../rules/night { Night }
import ../rules/story
import ../rules/words
import ../rules/work { Print }
import ../state/darkroom
import ../state/playback
import ./band { Band }

pub view Line() {
  <section aria-labelledby="line-title">
    <header class="section-head">
      <hgroup>
        <h2 id="line-title">"On the line"</h2>
        <p>"Different nights from the same ballots. Compare the final counts."</p>
      </hgroup>
    </header>
    <ul class="line" tabindex="-1">
      for print in darkroom.prints {
        <li id="print-{print.id}"><HungPrint print={print}/><span class="peg"></span></li>
      }
      if darkroom.obstacle is none {
        <li>
          <button class="plain vacancy" on.click={darkroom.hang()}>
            "Hang the night in the tray here"
          </button>
          <span class="peg"></span>
        </li>
      }
    </ul>
  </section>
}

pub view HangButton() {
  fn hang() {
    darkroom.hang()
    if darkroom.prints.last() is some(print) { Window.scroll_into_view("print-{print.id}") }
  }

  <button disabled={darkroom.obstacle is not none} on.click={hang()}>
    <Icon name={icons.paperclip}/>
    match darkroom.obstacle {
      none => "Hang on the line"
      some(:already_hung) => "Already on the line"
      some(:line_is_full) => "The line is full"
    }
  </button>
}

view HungPrint(print: Print) {
  live night = Night(darkroom.election.batches, print.order)
  live final = @night.final_standing(darkroom.scoring)
  live final_in_ballots = @night.final_standing(:ballots(:overall))
  live chart = Chart {
    scoring: darkroom.scoring,
    timeline: story.timeline(@night, darkroom.scoring),
    moment: @night.end(),
    certain_at: story.certain_at(@night, darkroom.scoring),
  }

  <article class="print" class.in-tray={darkroom.is_in_tray(print)}>
    <Snapshot night={@night} moment={@night.end() / 2}/>
    <Title print={print}/>
    <Band chart={@chart}/>
    <div class="figures">
      for side in Side.all {
        <span class="candidate {side.name}">{darkroom.election.candidate(side)}</span>
      }
      <dl>
        <div class="leads">
          <dt>"Biggest leads"</dt>
          for side in Side.all {
            <Figure
              side={side}
              amount={words.amount(
                darkroom.scoring,
                story.biggest_lead(@night, darkroom.scoring, side),
              )}
            />
          }
        </div>
        <div class="changes">
          <dt>"Lead changes"</dt><dd>{story.lead_changes(@night, darkroom.scoring)}</dd>
        </div>
        <div class="final">
          <dt>"Final count"</dt>
          for side in Side.all {
            <Figure side={side} amount={words.amount(darkroom.scoring, @final.won(side))}/>
          }
        </div>
        if darkroom.scoring.is_by_seats() {
          <div class="ballots">
            <dt>"Ballots"</dt>
            for side in Side.all {
              <Figure side={side} amount={@final_in_ballots.won(side).with_commas()}/>
            }
          </div>
        }
      </dl>
    </div>
    <footer>
      <button
        class="small"
        aria-label="Replay {print.title}"
        on.click={playback.replay(print.order)}
      >
        <Icon name={icons.play}/>"Replay"
      </button>
      <button
        class="small"
        aria-label="Take down {print.title}"
        on.click={darkroom.take_down(print.id)}
      >
        "Take down"
      </button>
    </footer>
  </article>
}

view Title(print: Print) {
  var is_first_key = true

  fn write(title: Str) {
    darkroom.rename(print.id, title, @is_first_key)
    @is_first_key = false
  }

  <input
    aria-label="Title of {print.title}"
    placeholder="Untitled"
    maxlength="30"
    value={print.title}
    on.input={write(value)}
    on.blur={@is_first_key = true}
  />
}

view Figure(side: Side, amount: Str) {
  <dd class="{side.name}" title={darkroom.election.candidate(side)}>{amount}</dd>
}

// Every night ends with the same map, so a print shows it partway through.
view Snapshot(night: Night, moment: Size) {
  var canvas: HTMLCanvasElement? = none

  task paint {
    run while @canvas is not none
    restart on night, darkroom.election

    pen = ink.fresh_pen(@canvas else return, map_width) else return
    paint_map.land(pen, darkroom.atlas)
    paint_map.coats(pen, darkroom.atlas, night.order, 0, moment * coats_per_batch)
    paint_map.calls(pen, darkroom.atlas, night, moment)
  }

  <figure>
    <canvas
      width="600"
      height="360"
      role="img"
      aria-label="The map"
      on.mount={@canvas = element}
    ></canvas>
    <figcaption>"The map at {words.clock(moment)}"</figcaption>
  </figure>
}
