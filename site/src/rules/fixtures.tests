import ./election { Batch, Election, Kind, Votes, max_batches, max_batches_per_district }
import ./sample { sample }
import ./seats { Seats }

// This is small enough to work out by hand. Ann wins by 270 to 230. She takes North by 190 to 110,
// and loses South by 80 to 120.
pub fn small_election() -> Election {
  Election {
    place: "Twoshire",
    amber_name: "Ann",
    cyan_name: "Cyd",
    map_seed: 1,
    districts: ["North", "South"],
    batches: [
      Batch { id: 1, district: 1, kind: :country, amber: 10, cyan: 110 },
      Batch { id: 2, district: 0, kind: :country, amber: 20, cyan: 60 },
      Batch { id: 3, district: 0, kind: :town, amber: 160, cyan: 40 },
      Batch { id: 4, district: 1, kind: :mail, amber: 70, cyan: 10 },
      Batch { id: 5, district: 0, kind: :mail, amber: 10, cyan: 10 },
    ],
  }
}

// The sample's tagged frames, as `visit.tagged` reads them.
pub const sample_tags: List<Text> = [
  "8:15 pm, Latent Moor, Country, Called for Indigo",
  "10:15 pm, Shutterby, Town, Called for Indigo",
  "12:30 am, Fogmere, Mail, Called for Indigo",
  "1:00 am, Dodgeburn, Mail, Called for Marigold",
  "1:15 am, Halide Bay, Mail, Called for Marigold",
  "1:30 am, Fixmouth, Mail, Called for Marigold, Certain",
  "1:45 am, Grainford, Mail, Called for Marigold",
  "2:00 am, Loupe Valley, Mail, Called for Marigold",
]

// The times of the sample's calls after 11:00 pm, which is when a first visit opens.
pub const late_calls: List<Text> = [
  "12:30 am", "1:00 am", "1:15 am", "1:30 am", "1:45 am", "2:00 am",
]

pub fn sample_reversed() -> List<Int> { sample.batches.map(batch => batch.id).reversed() }

// Marigold wins by 5 seats to 3.
pub fn one_seat_each() -> Election { Election { ..sample, seats: [1, 1, 1, 1, 1, 1, 1, 1] } }

// Indigo's three districts have 7 of the 12 seats, so Indigo wins with fewer ballots.
pub fn weighted_sample() -> Election { Election { ..sample, seats: [1, 3, 2, 1, 1, 2, 1, 1] } }

// North and South have this many seats each. A batch is its district, and then Ann's and Cyd's
// ballots.
pub fn north_and_south(seats: Seats, counted: [(Size, Votes, Votes)]) -> Election {
  batches = List.filled_by(counted.size, id => {
    (district, amber, cyan) = counted[id]
    Batch { id, district, kind: :town, amber, cyan }
  })

  Election { ..small_election(), batches, seats: [seats, seats] }
}

// Ann takes North at once, and leads by 20 in South until its last batch. Each has 3 seats.
pub fn south_ending_with(for_ann: Votes, for_cyd: Votes) -> Election {
  north_and_south(3, [(0, 60, 40), (1, 30, 10), (1, for_ann, for_cyd)])
}

// The seats are level at 2 each after two batches, with 20 ballots still to count.
pub fn early_tie() -> Election {
  north_and_south(2, [(0, 90, 0), (1, 0, 50), (0, 5, 5), (1, 5, 5)])
}

// Generated batches are tiny, so that ties and leads that just equal what's left come up often.
pub type Few = Int where 0 <= it <= 4
pub data Sketch { district: Few, kind: Kind, amber: Few, cyan: Few }

pub fn batches_from(sketches: [Sketch]) -> List<Batch> {
  List.filled_by(min(sketches.size, max_batches), id => {
    Sketch { district, kind, amber, cyan } = sketches[id]
    Batch { id, district, kind, amber, cyan }
  })
}

// The first few that have any ballots, as every batch of an election does.
pub fn first_batches_from(sketches: [Sketch], most: Size) -> List<Batch> {
  var batches = batches_from(sketches).filter(batch => batch.size() > 0)
  batches.truncate(most)
  batches
}

// Each of the five districts that a sketch can be in has one of these.
pub type Weights = [Few; 5]

pub fn seats_from(weights: Weights) -> List<Seats> { weights.map(weight => Seats(weight + 1)) }

// Some districts may have no batches, and each leaves out any that it has no room for. This is none
// if there are no batches at all.
pub fn five_districts(batches: [Batch], weights: Weights?) -> Election? {
  var kept = List<Batch>()
  for batch in batches {
    is_full = kept.count(other => other.district == batch.district) == max_batches_per_district
    if not is_full { kept.push(batch) }
  }

  if kept.is_empty() { return none }
  seats = weights.map(drawn => seats_from(drawn))
  Election { ..small_election(), districts: ["A", "B", "C", "D", "E"], batches: kept, seats }
}
