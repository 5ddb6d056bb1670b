import ../rules/caller { Side }
import ../rules/election { Election }
import ./grains
import ./island { Island }
import ./shapes { Point }

// Where everything goes on an election's map. It's worked out once, and serves every counting
// order.
pub data Atlas {
  borders: List<List<Point>>,
  towns: List<Point>,
  // The key is a batch's id and a side.
  grains: Map<(Int, Side), List<Point>>,
  grain_size: F64,
}

// The area that all the grains cover between them, so that a small election has coarser grain.
const inked_area = 90_000.0

pub fn Atlas.new(election: Election) -> Atlas {
  land = Island(election.map_seed, election.districts.size)
  per_grain = grains.ballots_per_grain(election)
  grain_count = election.batches.sum(batch => batch.size()) / per_grain
  var scattered = Map<(Int, Side), List<Point>>()
  for batch in election.batches {
    for side in Side.all {
      scattered[(batch.id, side)] = grains.scatter(land, batch, side, per_grain)
    }
  }

  Atlas {
    borders: List.filled_by(land.plots.size, district => land.border(district)),
    towns: List.filled_by(land.plots.size, district => land.town(district)),
    grains: scattered,
    grain_size: min((inked_area / F64(grain_count)).sqrt(), 6.0),
  }
}
