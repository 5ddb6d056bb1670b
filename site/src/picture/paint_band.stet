// Paints the band of results that are still possible. Time runs to the right. The top edge is every
// ballot or seat going to amber, the bottom edge is every one going to cyan, and the middle is a
// tie.
import browser
import math { tau }
import ../rules/caller { Side, Standing }
import ../rules/election { Scoring }
import ./ink { Pen }
import ./shapes { Point }

pub const width = 500.0
const height = 230.0

pub data Chart {
  scoring: Scoring,
  timeline: List<Standing>,
  moment: Size,
  // This is none until the race has been called.
  certain_at: Size?,
  shows_future: Bool = false,
}

pub fn paint(pen: Pen, chart: Chart) {
  pen.fill_style = ink.paper
  pen.fill_rect(0, 0, width, height)
  if chart.timeline[0].total() == 0 { return }

  end = chart.timeline.size - 1
  so_far = List.filled_by(chart.moment + 1, moment => (moment, chart.timeline[moment]))
  now = chart.timeline[chart.moment]
  band(pen, chart, so_far, 0.55)
  band(pen, chart, [(chart.moment, now), (end, now)], 0.13)
  ink.trace_line(pen, [chart.point(0, 0.5), chart.point(end, 0.5)])
  ink.stroke(pen, ink.pencil(0.6), 1.0)

  if chart.shows_future { count_to_come(pen, chart) }
  if chart.certain_at is some(moment) { mark(pen, chart, moment) }
  count_so_far(pen, chart)
}

fn Chart.point(self, moment: Int, amber_share: F64) -> Point {
  Point { x: width * F64(moment) / F64(@timeline.size - 1), y: height * (1.0 - amber_share) }
}

// Where a margin for amber is drawn, on a scale that runs from losing everything to winning it.
fn Chart.margin_point(self, moment: Int, margin: Int) -> Point {
  total = @timeline[0].total()
  @point(moment, F64(total + margin) / F64(2 * total))
}

// The lead in seats won, or amber's share of the counted ballots whenever there are some.
fn Chart.count_line(self, from: Int, to: Int) -> List<Point> {
  var line = List<Point>()
  for moment in from..=to {
    Standing { amber, cyan, .. } = @timeline[moment]
    if @scoring.is_by_seats() {
      line.push(@margin_point(moment, amber - cyan))
    } else if amber + cyan > 0 {
      line.push(@point(moment, F64(amber) / F64(amber + cyan)))
    }
  }

  line
}

fn band(pen: Pen, chart: Chart, stops: [(Int, Standing)], opacity: F64) {
  var top = List<Point>(), bottom = List<Point>()
  for (moment, standing) in stops {
    top.push(chart.margin_point(moment, standing.highest))
    bottom.push(chart.margin_point(moment, standing.lowest))
  }

  outline = top + bottom.reversed()
  for side in Side.all {
    pen.save()
    pen.begin_path()
    pen.rect(0, if side == :amber { 0.0 } else { height / 2.0 }, width, height / 2.0)
    pen.clip()
    ink.trace_line(pen, outline)
    ink.fill(pen, ink.tone(side, opacity))
    ink.stroke(pen, ink.tone(side, opacity), 1.5)
    pen.restore()
  }
}

fn count_to_come(pen: Pen, chart: Chart) {
  pen.save()
  pen.set_line_dash([2, 4])
  ink.trace_line(pen, chart.count_line(chart.moment, chart.timeline.size - 1))
  ink.stroke(pen, ink.pencil(0.65), 1.4)
  pen.restore()
}

fn count_so_far(pen: Pen, chart: Chart) {
  line = chart.count_line(0, chart.moment)
  head = line.last() else return
  ink.trace_line(pen, line)
  ink.stroke(pen, ink.pencil(1.0), 2.4)
  pen.begin_path()
  pen.arc(head.x, head.y, 4.5, 0, tau)
  ink.fill(pen, ink.pencil(1.0))
}

// A ring in red grease pencil, where the band leaves the middle line.
fn mark(pen: Pen, chart: Chart, moment: Size) {
  red = "#c21807"
  middle = chart.point(moment, 0.5)
  ink.trace_line(pen, [chart.point(moment, 1.0), Point { x: middle.x, y: middle.y - 14.0 }])
  ink.stroke(pen, red, 2.5)
  pen.begin_path()
  pen.ellipse(middle.x, middle.y, 17, 13, -0.5, 0, tau)
  ink.stroke(pen, red, 2.5)
}
