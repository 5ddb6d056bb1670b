import ../rules/election { Kind, max_districts }
import ../rules/fixtures { small_election }
import ./island { map_height, map_width }

type DistrictCount = Int where 1 <= it <= max_districts

// A drawn border is made of short straight lines, so a grain may be a hair outside it.
fn is_within(border: [Point], point: Point) -> Bool {
  crossings = shapes.edges(border).count(((from, to)) => {
    (from.y > point.y) != (to.y > point.y)
      and point.x < from.toward(to, (point.y - from.y) / (to.y - from.y)).x
  })

  crossings % 2 == 1 or border.any(corner => corner.distance(point) < 3.0)
}

test "every ballot lands in its own district" (seed: u16, count: DistrictCount, kind: Kind) {
  land = Island(seed, count)
  district = Int(seed) % count
  border = land.border(district)
  grains = scatter(land, Batch { id: seed, district, kind, amber: 12, cyan: 5 }, :amber, 1)
  expect grains.size == 12
  expect grains.all(grain => is_within(border, grain))
  expect border.all(point => 0.0 < point.x < map_width and 0.0 < point.y < map_height)
}

test "a grain stands for several ballots only in a large election" {
  expect ballots_per_grain(small_election()) == 1
  batch = Batch { id: 1, district: 0, kind: :town, amber: 500_000, cyan: 100_000 }
  expect ballots_per_grain(Election { ..small_election(), batches: [batch] }) == 10
  expect scatter(Island(1, 1), batch, :cyan, 10).size == 10_000
}
