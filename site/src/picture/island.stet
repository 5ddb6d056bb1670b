// Invents the map. Districts are first laid out on a plan, as straight-sided plots of an oval.
// Waves then bend the whole plan, which gives it a coast and winding borders that still meet.
import math { tau }
import random { Rng }
import ./shapes { Point }

pub const map_width = 600.0
pub const map_height = 360.0

const sea_margin = 16.0

// A wave slides each point along its crests, so it never folds the land over itself.
data Wave { along: Point, length: F64, phase: F64 }

pub type Island {
  pub readonly plots: List<List<Point>>,
  waves: List<Wave>,
  low: Point,
  high: Point,
}

pub fn Island.new(seed: u16, district_count: Size) -> Island {
  var rng = random.new(seed)
  waves = List.filled_by(22, index => Wave {
    along: Point { x: 0.0, y: 0.0 }.stepped(rng.float() * tau, 1.0),
    length: 330.0 * (F64(index) * -0.18).exp(),
    phase: rng.float() * tau,
  })

  coast = shapes.subdivided(oval(), 4.0).map(point => bent(point, waves))
  (xs, ys) = (coast.map(point => point.x).sorted(), coast.map(point => point.y).sorted())
  Island {
    plots: lay_out_plots(district_count, edit rng),
    waves,
    low: Point { x: xs[0], y: ys[0] },
    high: Point { x: xs[xs.size - 1], y: ys[ys.size - 1] },
  }
}

// Where a point of the plan is on the map.
pub fn Island.place(self, on_plan: Point) -> Point {
  point = bent(on_plan, @waves)
  Point {
    x: sea_margin + (point.x - @low.x) / (@high.x - @low.x) * (map_width - 2.0 * sea_margin),
    y: sea_margin + (point.y - @low.y) / (@high.y - @low.y) * (map_height - 2.0 * sea_margin),
  }
}

pub fn Island.border(self, district: Size) -> List<Point> {
  shapes.subdivided(@plots[district], 1.5).map(point => @place(point))
}

pub fn Island.town(self, district: Size) -> Point { @place(shapes.centroid(@plots[district])) }

fn bent(start: Point, waves: [Wave]) -> Point {
  var x = start.x, y = start.y
  for wave in waves {
    across = y * wave.along.x - x * wave.along.y
    slide = 0.06 * wave.length * (across * tau / wave.length + wave.phase).sin()
    x += wave.along.x * slide
    y += wave.along.y * slide
  }

  Point { x, y }
}

fn oval() -> List<Point> {
  List.filled_by(12, corner => {
    angle = F64(corner) * tau / 12.0
    Point { x: 290.0 * angle.cos(), y: 165.0 * angle.sin() }
  })
}

// Each plot is the land that's nearest to its site. Moving the sites to the middles of their plots
// a few times evens out the sizes.
fn lay_out_plots(count: Size, edit rng: Rng) -> List<List<Point>> {
  var sites = List.filled_by(count, _ => shapes.point_inside(oval(), edit rng))
  for _ in 0..20 {
    sites = plots_around(sites).map(plot => shapes.centroid(plot))
  }

  plots_around(sites.sorted_by(site => site.x))
}

fn plots_around(sites: [Point]) -> List<List<Point>> {
  sites.map(site => {
    var plot = oval()
    for other in sites { plot = shapes.nearer_part(plot, site, other) }
    plot
  })
}
