import browser
import ../picture/ink
import ../picture/paint_band { Chart }
import ../rules/words
import ../state/darkroom

// "Certain at" flies to the left of its mark from here on. That's short of halfway, since it can
// reach into the margin where "tie" is.
const flag_turns_at_percent = 45

pub view Band(chart: Chart) {
  var canvas: HTMLCanvasElement? = none
  live end: Size = chart.timeline.size - 1

  task paint {
    run while @canvas is not none
    restart on chart

    pen = ink.fresh_pen(@canvas else return, paint_band.width) else return
    paint_band.paint(pen, chart)
  }

  <div class="band">
    <span class="edge amber">"▲ {darkroom.election.amber_name}"</span>
    <span class="middle">"tie"</span>
    <div class="plot">
      <canvas
        width="1000"
        height="460"
        role="img"
        aria-label="The band of possible results, up to {words.clock(chart.moment)}"
        on.mount={@canvas = element}
      ></canvas>
      if chart.certain_at is some(moment) {
        <span
          class="certain"
          class.early={moment * 100 < @end * flag_turns_at_percent}
          style.left="{F64(moment * 100) / F64(@end)}%"
        >
          "Certain at {words.clock(moment)}"
        </span>
      }
    </div>
    <div class="foot">
      <span class="hour">{words.clock(0)}</span>
      <span class="edge cyan">"▼ {darkroom.election.cyan_name}"</span>
      <span class="hour">{words.clock(@end)}</span>
    </div>
  </div>
}
