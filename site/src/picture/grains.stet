// Turns ballots into grains on the map. Town ballots crowd around the town, country ballots settle
// over the hills, and mailed ballots line the post roads.
import math { tau }
import random { Rng }
import ../rules/caller { Side }
import ../rules/election { Batch, Election }
import ./island { Island }
import ./shapes { Point }

// More grains than this would only blacken the paper.
const max_grains = 60_000

pub fn ballots_per_grain(election: Election) -> Int {
  election.batches.sum(batch => batch.size()).ceil_div(max_grains)
}

// The grains for one side's ballots in a batch. They fall in the same places whenever it's counted.
pub fn scatter(island: Island, batch: Batch, side: Side, per_grain: Int) -> List<Point> {
  var rng = random.stream(batch.id, Int(side))
  plot = island.plots[batch.district]
  town = shapes.centroid(plot)
  road_ends = shapes.edges(plot).map(((from, to)) => from.toward(to, 0.5))
  List.filled_by(batch.votes(side).ceil_div(per_grain), _ => {
    anywhere = shapes.point_inside(plot, edit rng)
    island.place(match batch.kind {
      :town => town.toward(anywhere, 0.22 + 0.7 * rng.float() * rng.float())
      :country => on_hills(plot, edit rng)
      :mail => {
        on_road = town.toward(road_ends[rng.below(road_ends.size)], 0.1 + 0.9 * rng.float())
        on_road.toward(anywhere, 0.02 + 0.3 * rng.float() * rng.float())
      }
    })
  })
}

// Taking the shadier of two places makes hillsides show in the grain.
fn on_hills(plot: [Point], edit rng: Rng) -> Point {
  (one, other) = (shapes.point_inside(plot, edit rng), shapes.point_inside(plot, edit rng))
  if shade(one) > shade(other) { one } else { other }
}

fn shade(point: Point) -> F64 {
  height = (point.x / 47.0).sin() + (point.y / 38.0).sin() + ((point.x + point.y) / 71.0).cos()
  (height * tau * 1.5).sin()
}
